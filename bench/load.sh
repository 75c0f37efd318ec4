#!/bin/sh
# The load that the program is tuned on. To compare two builds, from the project's top:
#   stet profile tmp/old tmp/main --command 'sh bench/load.sh'
cd "$(dirname "$0")"
"$PROGRAM" run level.threads --trials 100000
"$PROGRAM" run lock_cycle.threads --trials 100000
"$PROGRAM" run lost_wakeup.threads --trials 10000
exit 0

// Steps that can't be carried out: bad arithmetic, and the release of another thread's lock.
import server/scenarios
import ./tool { failed, refused, replay_on }

with scenarios

const meter = """
  counter bytes = -7
  counter files
  thread meter \{
    local half = bytes / 2
    local odd = bytes % 2
    if files and bytes / files \{
      odd = 5
    } else \{
      odd -= half - 1
    }
    bytes = odd / files
  }
  """

const meter_steps = """
    step  thread  line  action
       1  meter      4  local half = bytes / 2  (now -3)
       2  meter      5  local odd = bytes % 2  (now -1)
       3  meter      6  if files and bytes / files \{
       4  meter      9  odd -= half - 1  (now 3)
       5  meter     11  bytes = odd / files
    Line 11 fails: bytes = odd / files
    Counters: bytes = -7, files = 0
  Result: division by zero, at line 11

  """

test "division rounds toward 0, and by zero it fails unless an `and` skips it" {
  expect replay_on(meter, "AUAAAAAAC3HZLIA") == failed(meter_steps)
}

const total = """
  counter total = 9223372036854775806
  thread adder * 2 \{
    total += 1
  }
  """

const total_steps = """
    step  thread   line  action
       1  adder.1     3  total += 1  (now 9223372036854775807)
       2  adder.2     3  total += 1
    Line 3 fails: total += 1
    Counters: total = 9223372036854775807
  Result: overflow, at line 3

  """

test "an overflow fails, and leaves its counter as it was" {
  expect replay_on(total, "AIAAAAAB3NAN4IY") == failed(total_steps)
}

const wrong_release = """
  # The game frees a lock that the loader took.

  lock cache
  thread loader \{
    acquire cache
  }
  thread game \{
    release   cache  # wrong
  }
  """

const wrong_release_steps = """
    step  thread  line  action
       1  loader     5  acquire cache
       2  game       8  release cache
    Line 8 fails: release cache
  Result: release of a lock that the thread doesn't hold, at line 8

  """

test "a bad release is replayed from a code in lower case, and shown without its comment" {
  expect replay_on(wrong_release, "aiaaaaabu3oqepa") == failed(wrong_release_steps)
}

test "a bad release isn't replayed from a code with one letter wrong" {
  expect replay_on(wrong_release, "AIABAAABU3OQEPA")
    == refused("that replay code is mistyped, or was made for a different script")
}

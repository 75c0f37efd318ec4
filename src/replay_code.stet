// A replay code is a schedule in base32. Its bytes are its two numbers of steps, and then each
// series' thread, budget (0 for none) and followers, all as LEB128. Last comes a CRC-32 of the
// script and those bytes.
import crc
import leb128
import ./base32
import ./schedule { Budget, Schedule, Series, Slot }
import ./script { Script, ThreadId }

const checksum_size = 4

pub data BadCode {}

pub fn encode(script: Script, schedule: Schedule) -> Text {
  var bytes = List<u8>()
  leb128.put(edit bytes, u64(schedule.max_steps))
  leb128.put(edit bytes, u64(schedule.eager_steps))
  for Series { first, followers } in schedule.series() {
    leb128.put(edit bytes, first.thread)
    leb128.put(edit bytes, if first.budget is some(budget) { u64(budget) } else { 0 })
    leb128.put(edit bytes, u64(followers))
  }

  seal(script, bytes)
}

pub fn decode(script: Script, code: Str) -> Schedule {
  // Even a forged code can only name the script's own threads.
  claim if succeeds {
    every slot in result.slots { slot.thread < script.threads.size }
  }

  bytes = unseal(script, code)
  var at = 0, slots = List<Slot>()
  max_steps = read_number(bytes, edit at)
  eager_steps = read_number(bytes, edit at)
  while at < bytes.size {
    thread = read_number(bytes, edit at)
    budget = Budget.of(read_number(bytes, edit at))
    followers = read_number(bytes, edit at)
    if followers >= script.threads.size - thread { fail BadCode {} }
    slots.push(Slot { thread: ThreadId(thread), budget })
    for offset in 1..=followers { slots.push(Slot { thread: ThreadId(thread + offset) }) }
  }

  Schedule { slots, max_steps, eager_steps }
}

fn read_number(bytes: [u8], edit at: Int) -> Int {
  number = leb128.read(bytes, edit at) else fail BadCode {}
  Int.of(number) else fail BadCode {}
}

fn seal(script: Script, take bytes: List<u8>) -> Text {
  bytes.put_le32(checksum(script, bytes))
  base32.encode(bytes)
}

fn unseal(script: Script, code: Str) -> List<u8> {
  var bytes = base32.decode(code) else fail BadCode {}
  stored = bytes.le32(bytes.size - checksum_size) else fail BadCode {}
  bytes.truncate(bytes.size - checksum_size)
  if stored != checksum(script, bytes) { fail BadCode {} }
  bytes
}

// Blank lines are left out, so that adding a comment to a script doesn't spoil its codes.
fn checksum(script: Script, bytes: [u8]) -> u32 {
  code = script.lines.filter(line => not line.is_empty()).join("\n")
  crc.crc32(crc.crc32(0, code), bytes)
}

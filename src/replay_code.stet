// A replay code is a schedule in base32. Its bytes are its two numbers of steps, each preset
// counter's tag and zigzagged value, and then each series' thread, budget (0 for none) and
// followers, all as LEB128. Last comes a CRC-32 of the script and those bytes.
//
// The counters' tags are numbered on from the threads, so a preset can't be taken for a series.
import crc
import leb128
import ./base32
import ./schedule { Budget, Schedule, Series, Slot }
import ./script { Script, ThreadId }

const checksum_size = 4

pub data BadCode {}

// The script has the presets of the run that the code came from.
pub data Replay { script: Script, schedule: Schedule }

// `encode` writes such a code, and `decode` turns any such code into that very schedule.
pub spec fn stands_for(script: Script, code: [u8], schedule: Schedule) -> Bool {
  schedule.max_steps >= 0 and schedule.eager_steps >= 0 and any all: List<Series> {
    fit(script, all)
      and all.flat_map(series => series.slots()) == schedule.slots
      and is_sealed(
        fingerprint(script),
        code,
        bytes_of(script, schedule.max_steps, schedule.eager_steps, all),
      )
  }
}

pub fn encode(script: Script, schedule: Schedule) -> Text {
  claim if every slot in schedule.slots { slot.thread < script.threads.size } {
    stands_for(script, result, schedule)
  }

  var bytes = List<u8>()
  leb128.put(edit bytes, u64(schedule.max_steps))
  leb128.put(edit bytes, u64(schedule.eager_steps))
  put_presets(edit bytes, script)
  all = schedule.series()
  for at, series in all {
    invariant bytes == bytes_of(script, schedule.max_steps, schedule.eager_steps, all[..at])

    put_series(edit bytes, series)
  }

  seal(fingerprint(script), bytes)
}

pub fn decode(declared: Script, code: Str) -> Replay {
  // Even a forged code can only name the script's own threads, and preset its counters.
  claim if succeeds {
    result.script.is_preset_from(declared)
      and every slot in result.schedule.slots { slot.thread < declared.threads.size }
  }

  claim every script: Script, schedule: Schedule {
    if script.is_preset_from(declared) and stands_for(script, code, schedule) {
      succeeds and result.script == script and result.schedule == schedule
    }
  }

  bytes = unseal(fingerprint(declared), code)
  var at = 0
  max_steps = read_number(bytes, edit at)
  eager_steps = read_number(bytes, edit at)
  script = read_presets(declared, bytes, edit at)
  slots = read_slots(declared, bytes[at..])
  Replay { script, schedule: Schedule { slots, max_steps, eager_steps } }
}

spec fn bytes_of(script: Script, max_steps: Int, eager_steps: Int, all: [Series]) -> List<u8> {
  number_bytes(max_steps) + (number_bytes(eager_steps) + rest_bytes(script, 0, all))
}

// These two cover the counters from `index` on.
spec fn rest_bytes(script: Script, index: Int, all: [Series]) -> List<u8> {
  presets_bytes(script, index) + all.flat_map(series_bytes)
}

spec fn presets_bytes(script: Script, index: Int) -> List<u8> {
  decreases script.counters.size - index

  counter = script.counters.get(index) else return []
  if not counter.is_preset { return presets_bytes(script, index + 1) }
  number_bytes(script.threads.size + index)
    + (value_bytes(counter.initial) + presets_bytes(script, index + 1))
}

spec fn series_bytes(series: Series) -> List<u8> {
  number_bytes(series.first.thread)
    + (number_bytes(series.first.budget else 0) + number_bytes(series.followers))
}

spec fn number_bytes(number: Int) -> List<u8> { leb128.encoding(max(number, 0)) }

spec fn value_bytes(value: Int) -> List<u8> {
  number_bytes(if value >= 0 { 2 * value } else { -2 * value - 1 })
}

spec fn fit(script: Script, all: [Series]) -> Bool {
  every series in all {
    0 <= series.followers < script.threads.size - series.first.thread
  }
}

fn put_presets(edit bytes: List<u8>, script: Script) {
  claim bytes == old bytes + presets_bytes(script, 0)

  for index, counter in script.counters {
    invariant bytes + presets_bytes(script, index) == old bytes + presets_bytes(script, 0)

    if not counter.is_preset { continue }
    leb128.put(edit bytes, u64(script.threads.size + index))
    leb128.put_zigzag(edit bytes, counter.initial)
  }
}

fn read_presets(declared: Script, bytes: [u8], edit at: Int) -> Script {
  proved require 0 <= at <= bytes.size
  claim if succeeds { result.is_preset_from(declared) and 0 <= at <= bytes.size }
  claim every used: Script, all: List<Series> {
    if used.is_preset_from(declared)
        and fit(used, all)
        and bytes[old at..] == rest_bytes(used, 0, all) {
      succeeds and result == used and bytes[at..] == all.flat_map(series_bytes)
    }
  }

  var script = declared
  for index in 0..declared.counters.size {
    invariant every used: Script, all: List<Series> {
      if used.is_preset_from(declared)
          and fit(used, all)
          and bytes[old at..] == rest_bytes(used, 0, all) {
        bytes[at..] == rest_bytes(used, index, all)
          and every earlier in 0..index { script.counters[earlier] == used.counters[earlier] }
      }
    }

    if read_preset(declared.threads.size, index, bytes, edit at) is some(value) {
      script.counters[index] = declared.counters[index].preset(value)
    }
  }

  script
}

// Reads that counter's value, if its tag comes next.
fn read_preset(threads: Size, index: Size, bytes: [u8], edit at: Int) -> Int? {
  proved require 0 <= at <= bytes.size
  claim if succeeds { 0 <= at <= bytes.size }
  claim every script: Script, all: List<Series> {
    if script.threads.size == threads
        and index < script.counters.size
        and fit(script, all)
        and bytes[old at..] == rest_bytes(script, index, all) {
      succeeds
        and bytes[at..] == rest_bytes(script, index + 1, all)
        and (result is not none) == script.counters[index].is_preset
        and if result is some(value) { value == script.counters[index].initial }
    }
  }

  prove every script: Script, all: List<Series> {
    if script.threads.size == threads
        and index < script.counters.size
        and fit(script, all)
        and bytes[at..] == rest_bytes(script, index, all) {
      if script.counters[index].is_preset {
        bytes[at..]
          == number_bytes(threads + index)
            + (value_bytes(script.counters[index].initial) + rest_bytes(script, index + 1, all))
      } else {
        bytes[at..] == rest_bytes(script, index + 1, all)
          and not begins_with(bytes[at..], threads + index)
      }
    }
  } by {
    has_no_earlier_tag(script, index, index + 1, all)
  }

  if not skip_tag(threads + index, bytes, edit at) { return none }
  read_value(bytes, edit at)
}

fn skip_tag(tag: Int, bytes: [u8], edit at: Int) -> Bool {
  proved require 0 <= at <= bytes.size and tag >= 0
  claim 0 <= at <= bytes.size and result == begins_with(bytes[old at..], tag)
  claim if not result { at == old at }
  claim if bytes[old at..].starts_with(number_bytes(tag)) {
    result and bytes[old at..] == number_bytes(tag) + bytes[at..]
  }

  var after = at
  if leb128.read(bytes, edit after) != u64(tag) { return false }
  at = after
  true
}

fn read_value(bytes: [u8], edit at: Int) -> Int {
  claim if succeeds { 0 <= at <= bytes.size }
  claim every value: Int {
    if 0 <= old at <= bytes.size and bytes[old at..].starts_with(value_bytes(value)) {
      succeeds and result == value and bytes[old at..] == value_bytes(value) + bytes[at..]
    }
  }

  leb128.from_zigzag(leb128.read(bytes, edit at) else fail BadCode {})
}

spec fn begins_with(bytes: [u8], number: Int) -> Bool {
  leb128.end(bytes, 0) > 0 and leb128.first(bytes) == number
}

// What follows a counter's place in a code is a later tag, a thread or nothing.
proof fn has_no_earlier_tag(script: Script, earlier: Int, index: Int, all: [Series]) {
  require 0 <= earlier < index and fit(script, all)
  claim not begins_with(rest_bytes(script, index, all), script.threads.size + earlier)
  decreases script.counters.size - index

  // Whichever number comes first is read back as itself, and so not as the earlier tag.
  if index >= script.counters.size {
    if all.size > 0 {
      prove rest_bytes(script, index, all) == series_bytes(all[0]) + all[1..].flat_map(series_bytes)
      leb128.reads_back(rest_bytes(script, index, all), all[0].first.thread)
    }
  } else if script.counters[index].is_preset {
    leb128.reads_back(rest_bytes(script, index, all), u64(script.threads.size + index))
  } else {
    has_no_earlier_tag(script, earlier, index + 1, all)
  }
}

fn put_series(edit bytes: List<u8>, series: Series) {
  claim bytes == old bytes + series_bytes(series)

  leb128.put(edit bytes, series.first.thread)
  leb128.put(edit bytes, if series.first.budget is some(budget) { u64(budget) } else { 0 })
  leb128.put(edit bytes, u64(series.followers))
}

fn read_slots(script: Script, bytes: [u8]) -> List<Slot> {
  claim if succeeds {
    every slot in result { slot.thread < script.threads.size }
  }

  claim every all: List<Series> {
    if fit(script, all) and bytes == all.flat_map(series_bytes) {
      succeeds and result == all.flat_map(series => series.slots())
    }
  }

  var at = 0, slots = List<Slot>()
  spec var done = 0
  while at < bytes.size {
    invariant 0 <= at <= bytes.size and done >= 0
    invariant every all: List<Series> {
      if fit(script, all) and bytes == all.flat_map(series_bytes) {
        done <= all.size
          and bytes[at..] == all[done..].flat_map(series_bytes)
          and slots == all[..done].flat_map(series => series.slots())
      }
    }

    prove every all: List<Series> {
      if fit(script, all) and bytes == all.flat_map(series_bytes) {
        done < all.size
          and bytes[at..] == series_bytes(all[done]) + all[done + 1..].flat_map(series_bytes)
      }
    }

    add_slots(edit slots, read_series(script, bytes, edit at))
    spec done += 1
  }

  slots
}

fn read_series(script: Script, bytes: [u8], edit at: Int) -> Series {
  claim if succeeds {
    0 <= result.followers < script.threads.size - result.first.thread
  }

  claim if succeeds { 0 <= at <= bytes.size }
  claim every series: Series {
    if 0 <= series.followers < script.threads.size - series.first.thread
        and 0 <= old at <= bytes.size
        and bytes[old at..].starts_with(series_bytes(series)) {
      succeeds and result == series and bytes[old at..] == series_bytes(series) + bytes[at..]
    }
  }

  thread = read_number(bytes, edit at)
  budget = Budget.of(read_number(bytes, edit at))
  followers = read_number(bytes, edit at)
  if followers >= script.threads.size - thread { fail BadCode {} }
  Series { first: Slot { thread: ThreadId(thread), budget }, followers }
}

fn add_slots(edit slots: List<Slot>, series: Series) {
  proved require series.followers >= 0
  claim slots == old slots + series.slots()
  claim every slot in slots[old slots.size..] {
    slot.thread <= series.first.thread + series.followers
  }

  slots.push(series.first)
  for offset in 0..series.followers {
    slots.push(Slot { thread: ThreadId(series.first.thread + 1 + offset) })
  }
}

fn read_number(bytes: [u8], edit at: Int) -> Int {
  claim if succeeds { result >= 0 and 0 <= at <= bytes.size }
  claim every number: Int {
    if number >= 0
        and 0 <= old at <= bytes.size
        and bytes[old at..].starts_with(number_bytes(number)) {
      succeeds and result == number and bytes[old at..] == number_bytes(number) + bytes[at..]
    }
  }

  number = leb128.read(bytes, edit at) else fail BadCode {}
  Int.of(number) else fail BadCode {}
}

// The code spells the bytes and then their CRC, which starts from the seed.
spec fn is_sealed(seed: u32, code: [u8], bytes: [u8]) -> Bool {
  any whole: List<u8> {
    base32.spells(code, whole)
      and whole.size == bytes.size + checksum_size
      and whole[..bytes.size] == bytes
      and whole.le32(bytes.size) == crc.crc32(seed, whole[..bytes.size])
  }
}

fn seal(seed: u32, take bytes: List<u8>) -> Text {
  claim is_sealed(seed, result, bytes)

  bytes.put_le32(crc.crc32(seed, bytes))
  base32.encode(bytes)
}

fn unseal(seed: u32, code: Str) -> List<u8> {
  claim every bytes: List<u8> {
    if is_sealed(seed, code, bytes) { succeeds and result == bytes }
  }

  var bytes = base32.decode(code) else fail BadCode {}
  stored = bytes.le32(bytes.size - checksum_size) else fail BadCode {}
  bytes.truncate(bytes.size - checksum_size)
  if stored != crc.crc32(seed, bytes) { fail BadCode {} }
  bytes
}

// Blank lines are left out, so that adding a comment to a script doesn't spoil its codes.
fn fingerprint(script: Script) -> u32 {
  crc.crc32(0, script.lines.filter(line => not line.is_empty()).join("\n"))
}

// Runs a script's threads in order of priority, one step at a time. Every step that's printed goes
// through the loop here, and it's the plain version that the Runner has to agree with.
import ./kernel { Kernel, Obstacle }
import ./outcome { Cause, Outcome }
import ./race
import ./run_queue { Rank, RunQueue }
import ./schedule { Schedule, Slot }
import ./script { Script, Step, ThreadId }
import ./world

// A thread that yields stays on this channel until no other is ready, or until the next reversal.
const yielded = 0

inline fn channel_of(obstacle: Obstacle) -> Size {
  match obstacle {
    :forever => 1
    :counters => 2
    :lock(lock) => 3 + 2 * Int(lock)
    :event(event) => 4 + 2 * Int(event)
  }
}

fn channel_count(script: Script) -> Size { 3 + 2 * max(script.locks.size, script.events.size) }

// A slot in a run. `successor` is the rank of the same thread's next slot.
type Entry { slot: Slot, used: Int = 0, successor: Rank? = none }

// One Scheduler serves many runs of a script, and reuses its memory.
pub type Scheduler {
  pub readonly kernel: Kernel,
  pub readonly steps: Int = 0,
  eager_steps: Int = 0,
  failure: Cause? = none,
  queue: RunQueue,
  entries: List<Entry?> = [],  // This is indexed by rank. A spare rank has none.
  first_ranks: List<Rank?>,    // This is scratch space for `load`, indexed by thread.
  last_rank: Rank? = none,
}

pub fn Scheduler.new(script: Script) -> Scheduler {
  claim result.kernel.fits(script)

  Scheduler {
    kernel: Kernel.new(script),
    queue: RunQueue.new(channel_count(script)),
    first_ranks: List.filled(script.threads.size, none),
  }
}

// Returns a Scheduler that's at the start of the schedule.
pub fn Scheduler.following(script: Script, schedule: Schedule) -> Scheduler {
  claim result.is_sound(script)
  claim every slot in schedule.slots { slot.thread < script.threads.size }

  var scheduler = Scheduler.new(script)
  scheduler.load(script, schedule.slots, schedule.eager_steps)
  scheduler
}

// Starts a new run, with some spare ranks below the slots for `demote` to fill.
pub fn Scheduler.load(
  edit self,
  script: Script,
  slots: [Slot],
  eager_steps: Int,
  spare_ranks: Size = 0,
) {
  claim if (old @kernel).fits(script) { @is_sound(script) }
  claim every slot in slots { slot.thread < old @first_ranks.size }

  @kernel.reset(script)
  proof world.start_is_reached(script)
  @queue.reset(slots.size + spare_ranks)
  (@steps, @eager_steps, @failure, @last_rank) = (0, eager_steps, none, none)
  @entries.clear()
  @entries.grow_by(slots.size + spare_ranks, none)

  @first_ranks.fill(none)
  for rank, slot in reverse slots {
    @entries[rank] = Entry { slot, successor: replace(edit @first_ranks[slot.thread], Rank(rank)) }
  }

  for first in @first_ranks {
    if first is some(rank) { @queue.add(rank) }
  }
}

inline fn Scheduler.entry(self, rank: Rank) -> edit Entry {
  @entries[rank] else panic("a spare rank never runs")
}

// The kernel really has passed, or is in the deadlock, if that's the outcome.
pub spec fn is_real(outcome: Outcome, script: Script, kernel: Kernel) -> Bool {
  if outcome is :passed { return kernel.world().has_passed(script) }
  :failed(cause) = outcome else return true
  match cause.kind {
    :lock_cycle => kernel.shows_cycle(script, cause.lines)
    :stuck => kernel.is_stuck(script)
    else => true
  }
}

// The script can get to the kernel's state, and any failure is a real one there.
pub spec fn Scheduler.is_sound(self, script: Script) -> Bool {
  @kernel.fits(script) and match @failure {
    none => @kernel.world().is_reached(script, @steps)
    some(cause) => is_real(:failed(cause), script, @kernel)
      and @kernel.world()
        .is_reached(script, if cause.kind == :lock_cycle { @steps } else { @steps - 1 })
  }
}

// Goes on until the run has taken `limit` steps, has failed or has no thread to run.
pub fn Scheduler.run_until(edit self, script: Script, limit: Int) {
  claim if (old self).is_sound(script) { @is_sound(script) }

  @watch_until(script, limit, (_, _, _) => {})
}

// Does the same, and shows each step to `watch`, with the kernel as that step left it.
pub inline fn Scheduler.watch_until<E>(
  edit self,
  script: Script,
  limit: Int,
  watch: fn(ThreadId, Step, Kernel) fails E,
) {
  if @failure is not none { return }
  while @steps < limit {
    invariant @failure is none and if (old self).is_sound(script) { @is_sound(script) }

    rank = @queue.first() else {
      if @queue.wake(yielded) { continue }
      return
    }

    thread = @entry(rank).slot.thread
    if @kernel.obstacle(script, thread) is some(obstacle) {
      @queue.park(rank, channel_of(obstacle))
      continue
    }

    proof world.next_is_reached(script, @kernel.world(), @steps, thread)
    step = @kernel.next_step(script, thread)
    effect = @kernel.step(script, thread) catch cause {
      @failure = cause
      @count_step(rank)
      return watch(thread, step, @kernel)
    }

    match effect {
      :quiet => {}
      :clears(obstacle) => _ = @queue.wake(channel_of(obstacle))
      :yields => if @steps >= @eager_steps { @queue.park(rank, yielded) }
    }

    @count_step(rank)
    watch(thread, step, @kernel)
  }
}

inline fn Scheduler.count_step(edit self, rank: Rank) {
  @steps += 1
  @last_rank = rank
  edit entry = @entry(rank)
  entry.used += 1
  if entry.slot.budget == entry.used { @reverse(rank, entry.successor) }
}

fn Scheduler.reverse(edit self, spent: Rank, successor: Rank?) {
  _ = @queue.wake(yielded)
  @queue.remove(spent)
  if successor is some(rank) { @queue.add(rank) }
}

// Moves the thread that has just taken a step to a spare rank, as if that step had spent its
// budget. A thread that's already below that rank stays where it is.
pub fn Scheduler.demote(edit self, spare_rank: Rank) {
  require @entries[spare_rank] is none

  rank = @last_rank.take() else panic("a demotion follows a step")
  if spare_rank < rank { return }

  edit entry = @entry(rank)
  entry.slot.budget = entry.used
  @entries[spare_rank] = Entry { slot: Slot { thread: entry.slot.thread } }
  @reverse(rank, spare_rank)
}

pub fn Scheduler.outcome(self, script: Script) -> Outcome {
  claim if @is_sound(script) { is_real(result, script, @kernel) }

  if @failure is some(cause) { :failed(cause) } else { @kernel.verdict(script) }
}

// Returns a schedule that repeats the run so far, with its demotions.
pub fn Scheduler.schedule(self) -> Schedule {
  Schedule {
    slots: @entries.filter_map(entry => entry?.slot),
    max_steps: @steps,
    eager_steps: @eager_steps,
  }
}

// `used` has the number of steps that were taken in each slot.
pub data Run { outcome: Outcome, steps: Int, used: List<Int> }

// Returns a Scheduler that has followed the schedule to its end.
pub fn Scheduler.after(script: Script, schedule: Schedule) -> Scheduler {
  claim result.is_sound(script)
  claim every slot in schedule.slots { slot.thread < script.threads.size }

  var scheduler = Scheduler.following(script, schedule)
  scheduler.run_until(script, schedule.max_steps)
  scheduler
}

pub fn run(script: Script, schedule: Schedule) -> Run {
  claim is_real(result.outcome, script, Scheduler.after(script, schedule).kernel)
  claim every slot in schedule.slots { slot.thread < script.threads.size }

  Scheduler.after(script, schedule).summary(script)
}

pub fn Scheduler.summary(self, script: Script) -> Run {
  Run { outcome: @outcome(script), steps: @steps, used: @entries.filter_map(entry => entry?.used) }
}

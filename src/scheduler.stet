// Runs a script's threads in order of priority, one step at a time. This is the plain engine, which
// the Runner has to agree with. It runs every replay, and all else only if a script isn't compiled.
part proofs/scheduler

import ./blame
import ./channels { channel_count, channel_of, yielded }
import ./endings { Fault, has_failed, is_blocked, is_cause, is_ending, is_outcome }
import ./form { is_well_formed }
import ./kernel { Kernel, obstacle_of }
import ./outcome { Cause, Outcome }
import ./race as races { Race, is_run_of }
import ./run_queue { Place, Rank, RunQueue }
import ./schedule { Schedule, Slot, are_among, has_slots }
import ./script { Script, Step, ThreadId, finished }
import ./watches { Watches }
import ./world as worlds { World }

// A slot in a run. `successor` is the rank of the same thread's next slot.
type Entry { slot: Slot, used: Int = 0, successor: Rank? = none }

// One Scheduler serves many runs of a script, and reuses its memory.
pub type Scheduler {
  pub readonly kernel: Kernel,
  pub readonly steps: Int = 0,

  // This counts each time that a thread was found to be blocked. It's part of shortening's measure
  // of work, so a change to when threads are woken could change reports (src/allowance.stet).
  pub readonly blocks: Int = 0,

  eager_steps: Int = 0,
  failure: Cause? = none,
  awaited: Size? = none,  // This is the first foreground thread that hasn't finished.
  queue: RunQueue,
  watches: Watches,
  entries: List<Entry?> = [],  // This is indexed by rank. A spare rank has none.
  first_ranks: List<Rank?>,    // This is scratch space for `load`, indexed by thread.
  last_rank: Rank? = none,
}

pub fn Scheduler.new(script: Script) -> Scheduler {
  claim result.kernel.fits(script) and result.watches.cover(script, [])

  Scheduler {
    kernel: Kernel.new(script),
    queue: RunQueue.new(channel_count(script)),
    watches: Watches.new(script),
    first_ranks: List.filled(script.threads.size, none),
  }
}

// Returns a Scheduler that's at the start of the schedule.
pub fn Scheduler.following(script: Script, schedule: Schedule) -> Scheduler {
  claim result.is_sound(script) and result.steps == 0
  claim every slot in schedule.slots { slot.thread < script.threads.size }
  claim if is_well_formed(script) {
    result.has_come_from(script, Race.start(script, schedule.slots, schedule.eager_steps))
  }

  var scheduler = Scheduler.new(script)
  scheduler.load(script, schedule.by_rank(), schedule.eager_steps)
  scheduler
}

// Starts a new run. A rank with no slot is spare, for `demote` to fill.
pub fn Scheduler.load(edit self, script: Script, by_rank: [Slot?], eager_steps: Int) {
  claim if (old @kernel).fits(script) { @is_sound(script) }
  claim are_among(by_rank, old @first_ranks.size)
  claim @steps == 0
  claim if (old @kernel).fits(script) and @watches.cover(script, []) and is_well_formed(script) {
    every slots: List<Slot> {
      if has_slots(by_rank, slots) { @stands_for(script, Race.start(script, slots, eager_steps)) }
    }
  }

  @kernel.reset(script)
  proof worlds.start_is_reached(script)
  @awaited = @kernel.first_awaited(script, 0)
  @queue.reset(by_rank.size)
  (@steps, @blocks, @eager_steps, @failure, @last_rank) = (0, 0, eager_steps, none, none)
  @entries.clear()
  @entries.grow_by(by_rank.size, none)

  @first_ranks.fill(none)
  for rank, given in reverse by_rank {
    invariant @entries.size == by_rank.size and are_among(by_rank[rank..], @first_ranks.size)
    invariant every slots: List<Slot> {
      if has_slots(by_rank, slots) {
        (every thread, first in @first_ranks { is_next(slots, thread, rank - 1, first) })
          and every at in rank..slots.size {
            @entries[at] is some(entry)
              and entry.slot == slots[at]
              and entry.used == 0
              and is_next(slots, slots[at].thread, at, entry.successor)
          }
      }
    }

    slot = given else continue
    @entries[rank] = Entry { slot, successor: replace(edit @first_ranks[slot.thread], Rank(rank)) }
  }

  for thread, first in @first_ranks {
    invariant every slots: List<Slot> {
      if has_slots(by_rank, slots) {
        start = Race.start(script, slots, eager_steps)
        @queue.is_valid() and @queue.places.size == slots.size and every rank, slot in slots {
          @queue.places[rank]
            == if slot.thread < thread and start.is_current(rank) {
              Place.ready
            } else {
              Place.absent
            }
        }
      }
    }

    if first is some(rank) { @queue.add(rank) }
  }
}

inline fn Scheduler.entry(self, rank: Rank) -> edit Entry {
  @entries[rank] else panic("a spare rank never runs")
}

// The script can get to the kernel's state, and any failure is a real one there.
pub spec fn Scheduler.is_sound(self, script: Script) -> Bool {
  @kernel.fits(script)
    and (if @awaited is some(thread) { @kernel.world().awaits(script, thread) })
    and match @failure {
      none => @kernel.world().is_reached(script, @steps)
      some(cause) => has_failed(@kernel.world(), script, @steps, cause)
    }
}

// Goes on until the run has taken `limit` steps, has failed, has ended or has no thread to run.
pub fn Scheduler.run_until(edit self, script: Script, limit: Int) {
  claim if (old self).is_sound(script) { @is_sound(script) }
  claim every start: Race {
    if (old self).has_come_from(script, start) and old @steps <= max(limit, 0) {
      @has_come_from(script, start) and @race().is_over(script, limit)
    }
  }

  @watch_until(script, limit, (_, _, _) => {})
}

// Does the same, and shows each step to `watch`, with the kernel as that step left it.
pub inline fn Scheduler.watch_until<E>(
  edit self,
  script: Script,
  limit: Int,
  watch: fn(ThreadId, Step, Kernel) fails E,
) {
  claim if succeeds and (old self).is_sound(script) { @is_sound(script) }

  while @steps < limit and @failure is none and @awaited is not none {
    invariant every start: Race {
      if (old self).has_come_from(script, start) { @has_come_from(script, start) }
    }

    rank = @next_rank(script) else return
    thread = @entry(rank).slot.thread
    step = @kernel.next_step(script, thread)
    spec before = @race()
    @take_step(script, rank)
    prove every start: Race {
      if (old self).has_come_from(script, start) { start.leads_to(script, @race()) }
    } by {
      races.leads_on(script, start, before, rank)
    }

    watch(thread, step, @kernel)
  }
}

// Returns the highest rank whose thread can run, and parks the blocked ones above it.
inline fn Scheduler.next_rank(edit self, script: Script) -> Rank? {
  claim identical(self, Scheduler { ..old self, queue: @queue, watches: @watches, blocks: @blocks })
  claim if result is some(rank) { not @kernel.is_blocked(script, @slot_at(rank).thread) }
  claim every start: Race {
    if (old self).has_come_from(script, start) and @failure is none {
      @has_come_from(script, start) and match result {
        some(rank) => @race().is_first(script, rank)
        none => not @race().without_yields().has_ready(script)
      }
    }
  }

  loop {
    invariant every start: Race {
      if (old self).has_come_from(script, start) and @failure is none {
        @has_come_from(script, start)
      }
    }

    spec before = @race()
    spec is_kept = @stands_for(script, before) and @failure is none
    rank = @queue.first() else {
      prove if is_kept { not before.has_ready(script) }
      prove every start: Race {
        if is_kept and start.leads_to(script, before) {
          start.leads_to(script, before.without_yields())
        }
      }

      has_woken = @queue.wake(yielded)
      prove if is_kept { @stands_for(script, before.without_yields()) }
      if has_woken { continue }
      return none
    }

    obstacle = @kernel.obstacle(script, @entry(rank).slot.thread) else return rank
    @queue.park(rank, channel_of(obstacle))
    if obstacle is :condition(step) { @watches.renew(script, step) }
    @blocks += 1
  }
}

inline fn Scheduler.take_step(edit self, script: Script, rank: Rank) {
  spec before = (old self).race()
  spec is_kept = is_well_formed(script)
    and (old self).stands_for(script, before)
    and before.is_ready(script, rank)
  proved require @awaited is not none
  proved require @failure is none and not @kernel.is_blocked(script, @slot_at(rank).thread)
  claim @steps == old @steps + 1 and if (old self).is_sound(script) { @is_sound(script) }
  claim if is_kept { @stands_for(script, before.after_step(script, rank)) }

  thread = @entry(rank).slot.thread
  proof worlds.next_is_reached(script, @kernel.world(), @steps, thread)
  effect = @kernel.step(script, thread) catch cause {
    @failure = cause
    :quiet
  }

  if @kernel.positions[thread] == finished and @awaited is some(awaited) {
    @awaited = @kernel.first_awaited(script, awaited)
  }

  match effect {
    :quiet => {}
    :clears(obstacle) => _ = @queue.wake(channel_of(obstacle))
    :writes(counter) => @watches.wake(edit @queue, counter)
    :yields => if @steps >= @eager_steps { @queue.park(rank, yielded) }
  }

  prove if is_kept { @watches.cover(script, @queue.places) }
  prove every other, place in @queue.places {
    if is_kept and other != rank {
      (place == :parked(yielded)) == ((old self).queue.places[other] == :parked(yielded))
    }
  }

  spec after = before.after_step(script, rank)
  prove if is_kept {
    after.world == @kernel.world() and (after.fault is none) == (@failure is none)
  }

  prove every other, place in @queue.places {
    if is_kept and @failure is none and place is :parked(channel) and channel != yielded {
      waits_on(after.world, script, before.slots[other].thread, channel)
    }
  } by {
    form.stays_blocked(before.world, after.world, script, thread, before.slots[other].thread)
  }

  proof if is_kept {
    moves_down(script, before, rank, @entries[rank]?.successor)
    races.stays_orderly(script, before, rank)
  }

  spec places = @queue.places
  prove every other, place in places {
    if is_kept and @failure is none and not after.is_spent(rank) {
      after.yielded.get(other) == (place == :parked(yielded))
    }
  }

  @count_step(rank)
  prove if is_kept and not after.is_spent(rank) { @queue.places == places }

  // Spending a budget parks nobody at a `wait until`, so the watches still cover the queue.
  prove every step: u32 {
    if is_kept and watches.has_waiter(@queue.places, step) { watches.has_waiter(places, step) }
  }

  prove if is_kept {
    @race().used == after.used and @race().slots == after.slots and @race().fault == after.fault
  }

  prove if is_kept { @queue.is_valid() and queues(@queue.places, script, after) }
}

inline fn Scheduler.count_step(edit self, rank: Rank) {
  @steps += 1
  @last_rank = rank
  edit entry = @entry(rank)
  entry.used += 1
  if entry.used == entry.slot.allowance() { @reverse(rank, entry.successor) }
}

fn Scheduler.reverse(edit self, spent: Rank, successor: Rank?) {
  _ = @queue.wake(yielded)
  @queue.remove(spent)
  if successor is some(rank) { @queue.add(rank) }
}

// Moves the thread that has just taken a step to a spare rank, as if that step had spent its
// budget. A thread that's already below that rank stays where it is.
pub fn Scheduler.demote(edit self, spare_rank: Rank) {
  require @entries[spare_rank] is none

  rank = @last_rank.take() else panic("a demotion follows a step")
  if spare_rank < rank { return }

  edit entry = @entry(rank)
  entry.slot.budget = entry.used
  @entries[spare_rank] = Entry { slot: Slot { thread: entry.slot.thread } }
  @reverse(rank, spare_rank)
}

// Has each thread at a `wait until` looked at again. That changes `blocks`, but none of the steps.
pub fn Scheduler.wake_every_wait_until(edit self) {
  for step in @kernel.positions { _ = @queue.wake(channel_of(:condition(step))) }
}

pub fn Scheduler.outcome(self, script: Script) -> Outcome {
  claim if @is_sound(script) { is_ending(@kernel.world(), script, @steps, result) }
  claim if @stands_for(script, @race()) {
    is_outcome(@kernel.world(), script, @race().fault, result)
  }

  if @failure is some(cause) { :failed(cause) } else { @kernel.verdict(script) }
}

// Returns how many steps each thread has taken.
pub fn Scheduler.tally(self) -> List<Int> {
  var tally = List.filled(@kernel.positions.size, 0)
  for place in @entries {
    if place is some(entry) { tally[entry.slot.thread] += entry.used }
  }

  tally
}

// Returns a schedule that repeats the run so far, with its demotions.
pub fn Scheduler.schedule(self) -> Schedule {
  Schedule {
    slots: @entries.filter_map(entry => entry?.slot),
    max_steps: @steps,
    eager_steps: @eager_steps,
  }
}

// `used` has the number of steps that were taken in each slot.
pub data Run { outcome: Outcome, steps: Int, used: List<Int> }

// Returns a Scheduler that has followed the schedule to its end.
pub fn Scheduler.after(script: Script, schedule: Schedule) -> Scheduler {
  claim result.is_sound(script)
  claim every slot in schedule.slots { slot.thread < script.threads.size }
  claim if is_well_formed(script) {
    result.has_come_from(script, Race.start(script, schedule.slots, schedule.eager_steps))
      and result.race().is_over(script, schedule.max_steps)
  }

  var scheduler = Scheduler.following(script, schedule)
  scheduler.run_until(script, schedule.max_steps)
  scheduler
}

pub fn run(script: Script, schedule: Schedule) -> Run {
  claim if is_well_formed(script) { is_run_of(script, schedule, result) }
  claim is_ending(
    Scheduler.after(script, schedule).kernel.world(),
    script,
    result.steps,
    result.outcome,
  )
  claim every slot in schedule.slots { slot.thread < script.threads.size }
  claim if is_well_formed(script) and script.threads.size <= 1 << 16 {
    blame.is_deserved(Scheduler.after(script, schedule).kernel.world(), script, result.outcome)
  }

  ended = Scheduler.after(script, schedule)
  summary = ended.summary(script)
  proof blame.is_always_deserved(script, schedule, ended.race(), summary.outcome)
  summary
}

pub fn Scheduler.summary(self, script: Script) -> Run {
  claim if @is_sound(script) {
    is_ending(@kernel.world(), script, result.steps, result.outcome)
  }

  claim if @stands_for(script, @race()) { @race().ends_as(script, result) }

  Run { outcome: @outcome(script), steps: @steps, used: @entries.filter_map(entry => entry?.used) }
}

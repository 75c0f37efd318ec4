// What a schedule means, for the claims of both engines. None of this is compiled.
import ./endings { Fault, action_of, cycle_of, fault_of, has_one_outcome, is_blocked, is_outcome }
import ./form { is_in_place, is_well_formed }
import ./schedule { Schedule, Slot }
import ./scheduler { Run }
import ./script { Script }
import ./world { World }

// A run in progress. The last three lists are indexed by rank.
pub spec data Race {
  world: World,
  steps: Int,
  eager_steps: Int,
  fault: Fault?,
  slots: List<Slot>,
  used: List<Int>,
  yielded: List<Bool>,
}

pub spec fn Race.start(script: Script, slots: [Slot], eager_steps: Int) -> Race {
  Race {
    world: World.start(script),
    steps: 0,
    eager_steps,
    fault: none,
    slots,
    used: slots.map(_ => 0),
    yielded: slots.map(_ => false),
  }
}

pub spec fn Race.is_spent(self, rank: Int) -> Bool {
  @slots.get(rank) is some(slot) and @used.get(rank) is some(used) and used >= slot.allowance()
}

// A thread is in the first of its slots that isn't spent.
pub spec fn Race.is_current(self, rank: Int) -> Bool {
  0 <= rank < @slots.size and not @is_spent(rank) and @has_come_to(rank)
}

pub spec fn Race.has_come_to(self, rank: Int) -> Bool {
  every higher in 0..rank {
    if @slots.get(higher)?.thread == @slots.get(rank)?.thread { @is_spent(higher) }
  }
}

pub spec fn Race.is_ready(self, script: Script, rank: Int) -> Bool {
  @is_current(rank)
    and @yielded.get(rank) == false
    and not is_blocked(@world, script, @slots[rank].thread)
}

pub spec fn Race.has_ready(self, script: Script) -> Bool {
  any rank in 0..@slots.size { @is_ready(script, rank) }
}

// Threads that have yielded wait only as long as some other can run.
pub spec fn Race.settled(self, script: Script) -> Race {
  if @has_ready(script) { self } else { @without_yields() }
}

pub spec fn Race.without_yields(self) -> Race { Race { ..self, yielded: @slots.map(_ => false) } }

pub spec fn Race.is_first(self, script: Script, rank: Int) -> Bool {
  @is_ready(script, rank) and every higher in 0..rank { not @is_ready(script, higher) }
}

// Returns the race after the thread in this slot has taken a step.
pub spec fn Race.after_step(self, script: Script, rank: Int) -> Race {
  if not 0 <= rank < min(@slots.size, min(@used.size, @yielded.size)) { return self }
  thread = @slots[rank].thread
  next = @world.after(script, thread)
  yields = action_of(@world, script, thread) is :yield and @steps >= @eager_steps
  stepped = Race {
    ..self,
    world: next else @world,
    steps: @steps + 1,
    fault: match next {
      none => Fault { kind: fault_of(@world, script, thread), thread }
      some(world) if cycle_of(world, script, thread) is not none => Fault {
        kind: :lock_cycle,
        thread,
      }
      else => none
    },
    used: @used.with_item_at(rank, @used[rank] + 1),
    yielded: @yielded.with_item_at(rank, yields),
  }

  if stepped.is_spent(rank) or stepped.fault is not none {
    stepped.without_yields()
  } else {
    stepped
  }
}

// Each step goes to the highest thread that's ready, until one fails, none can run or the
// foreground threads have finished.
pub spec fn Race.after(self, script: Script, steps: Int) -> Race? {
  if steps <= 0 { return @settled(script) }
  before = try @after(script, steps - 1)
  if before.fault is not none or before.world.has_ended(script) { return none }
  rank = try range_list(0, before.slots.size).find_where(rank => before.is_ready(script, rank))
  before.after_step(script, rank).settled(script)
}

pub spec fn Race.leads_to(self, script: Script, end: Race) -> Bool {
  opaque

  end.steps >= @steps and @after(script, end.steps - @steps) == end.settled(script)
}

spec fn Race.has_stopped(self, script: Script) -> Bool {
  @fault is not none or @world.has_ended(script) or not @without_yields().has_ready(script)
}

pub spec fn Race.is_over(self, script: Script, limit: Int) -> Bool {
  @steps <= max(limit, 0) and (@steps >= limit or @has_stopped(script))
}

pub spec fn Race.ends_as(self, script: Script, run: Run) -> Bool {
  run.steps == @steps and run.used == @used and is_outcome(@world, script, @fault, run.outcome)
}

// This is the run that the schedule stands for.
pub spec fn is_run_of(script: Script, schedule: Schedule, run: Run) -> Bool {
  any end: Race {
    Race.start(script, schedule.slots, schedule.eager_steps).leads_to(script, end)
      and end.is_over(script, schedule.max_steps)
      and end.ends_as(script, run)
  }
}

pub proof fn has_one_run(script: Script, schedule: Schedule, a: Run, b: Run) {
  claim if is_run_of(script, schedule, a) and is_run_of(script, schedule, b) { a == b }

  start = Race.start(script, schedule.slots, schedule.eager_steps)
  prove every first: Race {
    every second: Race {
      if start.leads_to(script, first)
          and first.is_over(script, schedule.max_steps)
          and first.ends_as(script, a)
          and start.leads_to(script, second)
          and second.is_over(script, schedule.max_steps)
          and second.ends_as(script, b) {
        a == b
      }
    }
  } by {
    // Neither run can have gone on after the other was over.
    goes_no_further(script, start, first, second.steps)
    goes_no_further(script, start, second, first.steps)
    has_one_outcome(first.world, script, first.fault, a.outcome, b.outcome)
  }
}

proof fn goes_no_further(script: Script, start: Race, end: Race, steps: Int) {
  require start.leads_to(script, end), start.steps == 0
  claim if steps > end.steps and end.has_stopped(script) { start.after(script, steps) is none }

  if steps > end.steps + 1 { goes_no_further(script, start, end, steps - 1) }
}

pub proof fn leads_to_itself(script: Script, race: Race) { claim race.leads_to(script, race) }

pub proof fn leads_to_settled(script: Script, start: Race, race: Race) {
  claim if start.leads_to(script, race) and not race.has_ready(script) {
    start.leads_to(script, race.without_yields())
  }
}

pub proof fn leads_on(script: Script, start: Race, race: Race, rank: Int) {
  claim if start.leads_to(script, race)
      and race.fault is none
      and not race.world.has_ended(script)
      and race.is_first(script, rank)
      and race.used.size == race.slots.size {
    start.leads_to(script, race.after_step(script, rank))
  }

  prove if race.is_first(script, rank) {
    race.settled(script) == race
      and range_list(0, race.slots.size).find_where(at => race.is_ready(script, at)) == rank
  }
}

// No slot has been used beyond its budget, or before its turn.
pub spec fn Race.is_orderly(self, script: Script) -> Bool {
  is_in_place(@world, script)
    and @used.size == @slots.size
    and @yielded.size == @slots.size
    and every rank, slot in @slots {
      0 <= @used[rank] <= slot.allowance() and (@used[rank] == 0 or @has_come_to(rank))
    }
}

pub proof fn stays_orderly(script: Script, race: Race, rank: Int) {
  claim if is_well_formed(script) and race.is_orderly(script) and race.is_current(rank) {
    race.after_step(script, rank).is_orderly(script)
  }
}

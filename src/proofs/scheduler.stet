// Why a Scheduler runs a schedule as a Race does.
part of scheduler

spec fn Scheduler.slot_at(self, rank: Int) -> Slot {
  if @entries.get(rank) is some(some(entry)) { entry.slot } else { Slot { thread: 0 } }
}

spec fn Scheduler.race(self) -> Race {
  Race {
    world: @kernel.world(),
    steps: @steps,
    eager_steps: @eager_steps,
    fault: @failure.map(cause => Fault {
      kind: cause.kind,
      thread: @slot_at(@last_rank else 0).thread,
    }),
    slots: @entries.map(entry => entry?.slot else Slot { thread: 0 }),
    used: @entries.map(entry => entry?.used else 0),
    yielded: @queue.places.map(place => @failure is none and place == :parked(yielded)),
  }
}

// The rank is the next one after `after` to have that thread.
spec fn is_next(slots: [Slot], thread: Int, after: Int, rank: Rank?) -> Bool {
  (if rank is some(next) {
    next > after and slots.get(next) is some(own) and own.thread == thread
  })
    and every at, slot in slots {
      if after < at < (rank else slots.size) { slot.thread != thread }
    }
}

spec fn Scheduler.has_entries_for(self, slots: [Slot]) -> Bool {
  @entries.size == slots.size and every rank, slot in slots {
    @entries[rank] is some(entry)
      and entry.slot == slot
      and is_next(slots, slot.thread, rank, entry.successor)
  }
}

spec fn waits_on(world: World, script: Script, thread: ThreadId, channel: Int) -> Bool {
  is_blocked(world, script, thread) and channel == channel_of(obstacle_of(world, script, thread))
}

// Just the slots that threads are in are queued, and one that's parked has yielded or is blocked.
spec fn queues(places: [Place], script: Script, race: Race) -> Bool {
  places.size == race.slots.size and every rank, place in places {
    (place is not :absent) == race.is_current(rank)
      and if place is :parked(channel) and channel != yielded {
        race.fault is not none or waits_on(race.world, script, race.slots[rank].thread, channel)
      }
  }
}

spec fn is_first_awaited(world: World, script: Script, awaited: Size?) -> Bool {
  (if awaited is some(thread) { world.awaits(script, thread) })
    and every thread in 0..(awaited else script.threads.size) { not world.awaits(script, thread) }
}

spec fn Scheduler.stands_for(self, script: Script, race: Race) -> Bool {
  @race() == race
    and @kernel.fits(script)
    and is_first_awaited(race.world, script, @awaited)
    and @queue.is_valid()
    and @has_entries_for(race.slots)
    and race.is_orderly(script)
    and queues(@queue.places, script, race)
    and @watches.cover(script, @queue.places)
    and if @failure is some(cause) {
      race.fault is some(fault) and is_cause(race.world, script, fault, cause)
    }
}

spec fn Scheduler.has_come_from(self, script: Script, start: Race) -> Bool {
  is_well_formed(script) and @stands_for(script, @race()) and start.leads_to(script, @race())
}

// Spending a budget moves its thread to its next slot, and moves no other.
proof fn moves_down(script: Script, race: Race, rank: Int, successor: Rank?) {
  spec next = race.after_step(script, rank)

  require race.is_orderly(script), race.is_current(rank)
  require is_next(race.slots, race.slots[rank].thread, rank, successor)

  claim if successor is some(lower) { not race.is_current(lower) }
  claim every at in 0..race.slots.size {
    next.is_current(at)
      == if next.is_spent(rank) {
        at != rank and (race.is_current(at) or successor == at)
      } else {
        race.is_current(at)
      }
  }
}

// The scheduler's queues. A rank is a priority, and 0 is the highest. The ready ranks are a bit
// set, and each of the others is parked on a channel's linked list until that channel is woken.

pub type Rank = u32

const end_of_list = Rank.max_value()

pub type Place = absent | ready | parked(channel: Int)

pub type RunQueue {
  ready: List<u64> = [],
  first_word: Size = 0,          // The words of `ready` before this one are all 0.
  first_parked: List<Rank>,      // There's one of these for each channel,
  next_parked: List<Rank> = [],  // and one of these for each rank.
  pub readonly places: ProofOnly<List<Place>> = proof_only([]),
  chains: ProofOnly<List<List<Rank>>> = proof_only([]),
}

// The bits and the links agree with `places`.
pub spec fn RunQueue.is_valid(self) -> Bool {
  @places.size <= min(@next_parked.size, min(64 * @ready.size, end_of_list))
    and @has_links()
    and @skips_no_word()
    and every rank: Rank { @has_bit(rank) == (@places.get(rank) is some(:ready)) }
}

spec fn RunQueue.has_bit(self, rank: Rank) -> Bool {
  (@ready.get(rank / 64) else 0) & bit_of(rank) != 0
}

spec fn RunQueue.skips_no_word(self) -> Bool {
  every at, word in @ready { at >= @first_word or word == 0 }
}

spec fn RunQueue.has_links(self) -> Bool {
  @chains.size == @first_parked.size
    and (every channel, chain in @chains {
      @first_parked[channel] == (chain.first() else end_of_list) and every at, rank in chain {
        @places.get(rank) == :parked(channel)
          and @next_parked.get(rank) == (chain.get(at + 1) else end_of_list)
      }
    })
    and every rank: Rank {
      if @places.get(rank) is some(:parked(channel)) {
        @chains.get(channel) is some(chain) and chain.has(rank)
      }
    }
}

pub fn RunQueue.new(channels: Size) -> RunQueue {
  RunQueue { first_parked: List.filled(channels, end_of_list) }
}

// Makes room for this many ranks, with none ready or parked.
pub fn RunQueue.reset(edit self, ranks: Size) {
  require ranks <= end_of_list
  claim @is_valid() and @places == range_list(0, ranks).map(_ => Place.absent)

  @places = proof_only(range_list(0, ranks).map(_ => Place.absent))
  @chains = proof_only(@first_parked.map(_ => []))
  @ready.grow_to(ranks.ceil_div(64), 0)
  @ready.fill(0)
  @first_word = 0
  @first_parked.fill(end_of_list)
  @next_parked.grow_to(ranks, end_of_list)
}

// Returns the highest rank that's ready.
pub inline fn RunQueue.first(edit self) -> Rank? {
  claim @places == old @places
  claim if (old self).is_valid() {
    @is_valid() and every rank, place in @places {
      if result is some(first) and rank >= first {
        rank > first or place is :ready
      } else {
        place is not :ready
      }
    }
  }

  claim if (old self).is_valid() and result is some(first) { first < @places.size }

  while @ready.get(@first_word) is some(word) {
    prove every rank in 0..@places.size {
      if (old self).is_valid() and (rank < 64 * @first_word + word.trailing_zeros()) {
        not @has_bit(Rank(rank))
      }
    }

    prove if word != 0 and @first_word < 1 << 26 {
      @has_bit(Rank(64 * @first_word + word.trailing_zeros()))
    }

    if word != 0 { return Rank(64 * @first_word + word.trailing_zeros()) }
    @first_word += 1
  }

  none
}

pub inline fn RunQueue.add(edit self, rank: Rank) {
  claim if (old self).is_valid() and (old @places).get(rank) is some(:absent) {
    @is_valid() and @places == (old @places).with_item_at(rank, :ready)
  }

  @set_bit(rank)
  @places =
    proof_only(if rank < @places.size { @places.with_item_at(rank, :ready) } else { @places })
}

inline fn RunQueue.set_bit(edit self, rank: Rank) {
  claim every other: Rank {
    @has_bit(other) == (other == rank or (old self).has_bit(other))
  }

  claim @ready.size == old @ready.size and if (old self).skips_no_word() { @skips_no_word() }

  @ready[rank / 64] |= bit_of(rank)
  @first_word = min(@first_word, Int(rank / 64))
}

pub inline fn RunQueue.remove(edit self, rank: Rank) {
  claim if (old self).is_valid() and (old @places).get(rank) is some(:ready) {
    @is_valid() and @places == (old @places).with_item_at(rank, :absent)
  }

  @ready[rank / 64] &= ~bit_of(rank)

  @places =
    proof_only(if rank < @places.size { @places.with_item_at(rank, :absent) } else { @places })
}

pub inline fn RunQueue.park(edit self, rank: Rank, channel: Size) {
  require @ready[rank / 64] & bit_of(rank) != 0
  claim if (old self).is_valid() {
    @is_valid() and @places == (old @places).with_item_at(rank, :parked(channel))
  }

  @remove(rank)
  @next_parked[rank] = replace(edit @first_parked[channel], rank)
  @places = proof_only(
    if rank < @places.size { @places.with_item_at(rank, :parked(channel)) } else { @places }
  )
  @chains = proof_only(
    if channel < @chains.size {
      @chains.with_item_at(channel, [rank] + @chains[channel])
    } else {
      @chains
    }
  )
}

// Makes all the ranks that are parked on the channel ready, and returns whether there were any.
pub inline fn RunQueue.wake(edit self, channel: Size) -> Bool {
  claim if (old self).is_valid() {
    @is_valid()
      and result == (old @places).has(:parked(channel))
      and @places == woken(old @places, channel)
  }

  var rank = @first_parked[channel]
  if rank == end_of_list { return false }

  @first_parked[channel] = end_of_list
  spec chain = @chains.get(channel) else []
  spec var done = 0
  while rank != end_of_list {
    invariant if (old self).is_valid() {
      0 <= done <= chain.size
        and rank == (chain.get(done) else end_of_list)
        and @skips_no_word()
        and every other: Rank {
          @has_bit(other) == ((old self).has_bit(other) or chain[..done].has(other))
        }
    }

    @set_bit(rank)
    rank = @next_parked[rank]
    spec done += 1
  }

  @places = proof_only(woken(@places, channel))
  @chains =
    proof_only(if channel < @chains.size { @chains.with_item_at(channel, []) } else { @chains })

  true
}

pub spec fn woken(places: [Place], channel: Int) -> List<Place> {
  places.map(place => if place is :parked(on) and on == channel { Place.ready } else { place })
}

inline fn bit_of(rank: Rank) -> u64 { u64(1) << (rank % 64) }

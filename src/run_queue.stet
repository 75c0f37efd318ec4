// The scheduler's queues. A rank is a priority, and 0 is the highest. The ready ranks are a bit
// set, and each of the others is parked on a channel's linked list until that channel is woken.

pub type Rank = u32

const end_of_list = Rank.max_value()

pub type RunQueue {
  ready: List<u64> = [],
  first_word: Size = 0,          // The words of `ready` before this one are all 0.
  first_parked: List<Rank>,      // There's one of these for each channel,
  next_parked: List<Rank> = [],  // and one of these for each rank.
}

pub fn RunQueue.new(channels: Size) -> RunQueue {
  RunQueue { first_parked: List.filled(channels, end_of_list) }
}

// Makes room for this many ranks, with none ready or parked.
pub fn RunQueue.reset(edit self, ranks: Size) {
  @ready.grow_to(ranks.ceil_div(64), 0)
  @ready.fill(0)
  @first_word = 0
  @first_parked.fill(end_of_list)
  @next_parked.grow_to(ranks, end_of_list)
}

// Returns the highest rank that's ready.
pub inline fn RunQueue.first(edit self) -> Rank? {
  while @ready.get(@first_word) is some(word) {
    if word != 0 { return Rank(64 * @first_word + word.trailing_zeros()) }
    @first_word += 1
  }

  none
}

// The rank mustn't be parked.
pub inline fn RunQueue.add(edit self, rank: Rank) {
  @ready[rank / 64] |= bit_of(rank)
  @first_word = min(@first_word, Int(rank / 64))
}

pub inline fn RunQueue.remove(edit self, rank: Rank) { @ready[rank / 64] &= ~bit_of(rank) }

pub inline fn RunQueue.park(edit self, rank: Rank, channel: Size) {
  require @ready[rank / 64] & bit_of(rank) != 0

  @remove(rank)
  @next_parked[rank] = replace(edit @first_parked[channel], rank)
}

// Makes all the ranks that are parked on the channel ready, and returns whether there were any.
pub inline fn RunQueue.wake(edit self, channel: Size) -> Bool {
  var rank = @first_parked[channel]
  if rank == end_of_list { return false }

  @first_parked[channel] = end_of_list
  while rank != end_of_list {
    @add(rank)
    rank = @next_parked[rank]
  }

  true
}

inline fn bit_of(rank: Rank) -> u64 { u64(1) << (rank % 64) }

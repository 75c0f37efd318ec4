// The ranks are at the edges of the bit set's words.
const ranks: List<Rank> = [0, 1, 63, 64, 127, 128]

type Pick = Int where 0 <= it < 6
type Channel = Int where 0 <= it < 2
type Call = add(Pick) | remove_first | park_first(Channel) | wake(Channel) | reset

test "it agrees with a model made of a set and a map" (calls: List<Call>) {
  var queue = RunQueue.new(2), ready = Set<Rank>(), parked = Map<Rank, Int>()
  queue.reset(129)
  for call in calls {
    match call {
      :add(pick) => if not parked.has(ranks[pick]) {
        queue.add(ranks[pick])
        ready.add(ranks[pick])
      }
      :remove_first => if queue.first() is some(rank) {
        queue.remove(rank)
        ready.swap_remove(rank)
      }
      :park_first(channel) => if queue.first() is some(rank) {
        queue.park(rank, channel)
        ready.swap_remove(rank)
        parked[rank] = channel
      }
      :wake(channel) => {
        woken = parked.keys().filter(rank => parked.get(rank) == channel)
        expect queue.wake(channel) == not woken.is_empty()
        ready.extend(woken)
        parked.retain((_, on) => on != channel)
      }
      :reset => {
        queue.reset(129)
        (ready, parked) = (Set(), Map())
      }
    }

    expect queue.first() == ready.keys().min()
  }
}

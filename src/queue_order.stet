// Reorders an item's queue, so that those who wait get only what the listed speeches leave.
import ./roster { Bid }
import ./slots { Lineup }

spec fn requests_in(bids: [Bid]) -> [Bid] { bids.filter(bid => bid.is_request()) }

// Says that `moved` has the replies in `queue`, then the listed speeches, and then the rest.
pub spec fn is_waiting_moved_back(queue: [Bid], lineup: Lineup, moved: [Bid]) -> Bool {
  moved
    == queue.filter(bid => bid.kind == :reply)
      + requests_in(lineup.slots.map(slot => slot.bid))
      + requests_in(lineup.waiting.map(wait => wait.bid))
}

// Returns `queue`, which `lineup` was filled from, with the requests that wait behind the listed
// speeches. Replies stay at the front, whether they wait or not.
pub fn move_waiting_back(queue: [Bid], lineup: Lineup) -> List<Bid> {
  proved require lineup.divides(queue)

  claim is_permutation(result, queue) and is_waiting_moved_back(queue, lineup, result)

  var moved = queue.filter(bid => bid.kind == :reply)
  moved.reserve(queue.size)
  spec replies = moved
  for at, slot in lineup.slots {
    invariant moved == replies + requests_in(lineup.slots[..at].map(done => done.bid))

    if slot.bid.is_request() { moved.push(slot.bid) }
  }

  spec listed = moved
  for at, wait in lineup.waiting {
    invariant moved == listed + requests_in(lineup.waiting[..at].map(done => done.bid))

    if wait.bid.is_request() { moved.push(wait.bid) }
  }

  moved
}

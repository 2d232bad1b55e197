// Reorders an item's queue, so that those who wait get only what the listed speeches leave.
import ./roster { Bid }
import ./slots { Lineup, Slot, Wait }

// The replies in `queue`, then the listed speeches, and then the requests that wait. The bid at the
// position `heard` is left out.
pub spec fn reordered(queue: [Bid], lineup: Lineup, heard: Size?) -> [Bid] {
  unheard(queue, heard).filter(bid => bid.kind == :reply)
    + listed_requests(lineup.slots, heard)
    + waiting_requests(lineup.waiting, heard)
}

pub spec fn unheard(queue: [Bid], heard: Size?) -> [Bid] {
  if heard is some(position) and position < queue.size { queue.without(position) } else { queue }
}

spec fn listed_requests(listed: [Slot], heard: Size?) -> [Bid] {
  listed.filter(slot => slot.bid.is_request() and heard != slot.position).map(slot => slot.bid)
}

spec fn waiting_requests(waiting: [Wait], heard: Size?) -> [Bid] {
  waiting.filter(wait => wait.bid.is_request() and heard != wait.position).map(wait => wait.bid)
}

// Moves the requests that wait behind the listed speeches. Replies stay at the front, whether they
// wait or not. `lineup` was filled from `queue`, and its positions mean nothing afterwards, so the
// bid that has just been `heard` is dropped on the way.
pub fn move_waiting_back(edit queue: List<Bid>, lineup: Lineup, heard: Size?) {
  proved require lineup.divides(queue)

  claim queue == reordered(old queue, lineup, heard)
  claim is_permutation(queue, unheard(old queue, heard))

  if heard is some(position) { _ = queue.remove(position) }
  queue.retain(bid => bid.kind == :reply)
  for slot in lineup.slots {
    if slot.bid.is_request() and heard != slot.position { queue.push(slot.bid) }
  }

  for wait in lineup.waiting {
    if wait.bid.is_request() and heard != wait.position { queue.push(wait.bid) }
  }
}

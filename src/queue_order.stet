// Reorders an item's queue, so that those who wait get only what the listed speeches leave.
import ./roster { Bid }
import ./slots { Lineup, Slot, Wait }

// The replies in `queue`, then the listed speeches, and then the requests that wait. The bid at the
// position `heard` is left out.
pub spec fn reordered(queue: [Bid], lineup: Lineup, heard: Size?) -> [Bid] {
  unheard(queue, heard).filter(bid => bid.kind == :reply)
    + listed_requests(lineup.slots, heard)
    + waiting_requests(lineup.waiting, heard)
}

pub spec fn unheard(queue: [Bid], heard: Size?) -> [Bid] {
  if heard is some(position) and position < queue.size { queue.without(position) } else { queue }
}

spec fn listed_requests(listed: [Slot], heard: Size?) -> [Bid] {
  listed.filter(slot => slot.bid.is_request() and heard != slot.position).map(slot => slot.bid)
}

spec fn waiting_requests(waiting: [Wait], heard: Size?) -> [Bid] {
  waiting.filter(wait => wait.bid.is_request() and heard != wait.position).map(wait => wait.bid)
}

// Moves the requests that wait behind the listed speeches. Replies stay at the front, whether they
// wait or not. `lineup` was filled from `queue`, and its positions mean nothing afterwards, so the
// bid that has just been `heard` is dropped on the way.
pub fn move_waiting_back(edit queue: List<Bid>, lineup: Lineup, heard: Size?) {
  proved require lineup.divides(queue)

  claim queue == reordered(old queue, lineup, heard)
  claim is_permutation(queue, unheard(old queue, heard))

  proof loses_nothing(queue, lineup, heard)
  if heard is some(position) { _ = queue.remove(position) }
  queue.retain(bid => bid.kind == :reply)
  spec replies = queue
  for at, slot in lineup.slots {
    invariant queue == replies + listed_requests(lineup.slots[..at], heard)

    if slot.bid.is_request() and heard != slot.position { queue.push(slot.bid) }
  }

  spec listed = queue
  for at, wait in lineup.waiting {
    invariant queue == listed + waiting_requests(lineup.waiting[..at], heard)

    if wait.bid.is_request() and heard != wait.position { queue.push(wait.bid) }
  }
}

proof fn loses_nothing(queue: [Bid], lineup: Lineup, heard: Size?) {
  require lineup.divides(queue)

  claim is_permutation(reordered(queue, lineup, heard), unheard(queue, heard))

  prove every bid: Bid {
    reordered(queue, lineup, heard).count_of(bid) == unheard(queue, heard).count_of(bid)
  } by {
    keeps_count_of(bid, queue, lineup, heard)
  }
}

// If `bid` is the one that was heard, just one slot or wait has its position, and only that is left
// out.
proof fn keeps_count_of(bid: Bid, queue: [Bid], lineup: Lineup, heard: Size?) {
  require lineup.divides(queue)

  claim reordered(queue, lineup, heard).count_of(bid) == unheard(queue, heard).count_of(bid)

  spec listed = lineup.slots
  spec waiting = lineup.waiting
  permutation_count_of(listed.map(slot => slot.bid) + waiting.map(wait => wait.bid), queue, bid)
  prove listed.count(slot => slot.bid == bid) + waiting.count(wait => wait.bid == bid)
    == queue.count_of(bid)
  prove listed_requests(listed, heard).count_of(bid)
    == listed.count(slot => bid.is_request() and slot.bid == bid and heard != slot.position)
  prove waiting_requests(waiting, heard).count_of(bid)
    == waiting.count(wait => bid.is_request() and wait.bid == bid and heard != wait.position)
  if bid.kind == :reply { return }

  if heard is some(position) and queue.get(position) == bid {
    prove unheard(queue, heard).count_of(bid) == queue.count_of(bid) - 1
    prove lineup.count_at(position) == 1
    prove listed_requests(listed, heard).count_of(bid)
        + listed.count(slot => slot.position == position)
      == listed.count(slot => slot.bid == bid)
    prove waiting_requests(waiting, heard).count_of(bid)
        + waiting.count(wait => wait.position == position)
      == waiting.count(wait => wait.bid == bid)
  } else {
    prove unheard(queue, heard).count_of(bid) == queue.count_of(bid)
    prove listed_requests(listed, heard).count_of(bid) == listed.count(slot => slot.bid == bid)
    prove waiting_requests(waiting, heard).count_of(bid) == waiting.count(wait => wait.bid == bid)
  }
}

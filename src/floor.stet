// Decides which of those who wait get a floor turn.
import ./plan { Count, Positive }
import ./roster { Bid }
import ./slots { Slot, Wait }
import ./spare { Spare, had_room }

// Says that `turn` is a floor turn for the request or hand at its position in `queue`, and lasts
// `seconds` unless less was asked for.
pub spec fn is_floor_turn_from(turn: Slot, queue: [Bid], seconds: Int) -> Bool {
  turn.position < queue.size
    and queue[turn.position].purpose != :reply
    and queue[turn.position].speaker == turn.bid.speaker
    and turn.bid.purpose == :floor
    and turn.seconds == min(queue[turn.position].seconds, seconds)
}

spec fn is_candidate(turn: Slot, waiting: [Wait], seconds: Positive) -> Bool {
  any wait in waiting {
    wait.bid.purpose != :reply and turn == turn_for(wait, seconds)
  }
}

// Gives up to `most` turns of `seconds`, one at a time. Each goes to the group with the lowest
// count per seat that has a candidate whom `spare` can pay for, and adds to that count.
pub fn hand_out(
  waiting: [Wait],
  seconds: Positive,
  most: Count,
  take spare: Spare,
  take counts: List<Int>,
  seats: [Int],
) -> List<Slot> {
  claim result.size <= most and slots.duration(result) <= (old spare).total()
  claim every turn in result { is_candidate(turn, waiting, seconds) }

  // Any of them can be heard first.
  claim every turn in result { (old spare).has_room(turn.bid.speaker, turn.seconds) }

  var pending = List.filled(seats.size, List<Slot>())
  for wait in waiting.reversed() {
    invariant every own in pending {
      every turn in own { is_candidate(turn, waiting, seconds) }
    }

    if wait.bid.purpose != :reply {
      pending[wait.bid.speaker.group].push(turn_for(wait, seconds))
    }
  }

  var turns = List<Slot>()
  while turns.size < most {
    invariant every own in pending {
      every turn in own { is_candidate(turn, waiting, seconds) }
    }

    invariant every turn in turns { is_candidate(turn, waiting, seconds) }
    invariant every turn in turns { (old spare).has_room(turn.bid.speaker, turn.seconds) }
    invariant spare.is_within(old spare) and turns.size <= most
    invariant slots.duration(turns) + spare.total() == (old spare).total()

    group = least_heard(pending, counts, seats) else break
    turn = pending[group].pop() else panic("least_heard picks a group that has a candidate")

    // Spare time only shrinks, so a candidate who's passed over couldn't be paid for later either.
    if spare.can_pay(turn.bid.speaker, turn.seconds) {
      proof had_room(spare, old spare, turn.bid.speaker, turn.seconds)
      _ = spare.pay(turn.bid.speaker, turn.seconds)
      counts[group] += turn.seconds
      turns.push(turn)
    }
  }

  turns
}

fn turn_for(wait: Wait, seconds: Positive) -> Slot {
  Slot {
    bid: Bid { ..wait.bid, purpose: :floor },
    position: wait.position,
    seconds: min(wait.bid.seconds, seconds),
  }
}

// Of the groups with a candidate left, returns the first that has the lowest count per seat.
fn least_heard(pending: [List<Slot>], counts: [Int], seats: [Int]) -> Size? {
  var least: Size? = none
  for group, candidates in pending {
    if candidates.is_empty() { continue }
    if least is some(best)
        and i128(counts[best]) * seats[group] <= i128(counts[group]) * seats[best] {
      continue
    }

    least = group
  }

  least
}

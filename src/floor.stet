// Decides which of those who wait get a floor turn.
import ./plan { Count, Positive }
import ./roster { Bid }
import ./slots { Slot, Wait }
import ./spare { Spare }

// Gives up to `most` turns of `seconds`, one at a time. Each goes to the group with the lowest
// count per seat that has a candidate whom `spare` can pay for, and adds to that count.
pub fn hand_out(
  waiting: [Wait],
  seconds: Positive,
  most: Count,
  take spare: Spare,
  take counts: List<Int>,
  seats: [Int],
) -> List<Slot> {
  var pending = List.filled(seats.size, List<Slot>())
  for wait in waiting.reversed() {
    if wait.bid.purpose != :reply {
      pending[wait.bid.speaker.group].push(turn_for(wait, seconds))
    }
  }

  var turns = List<Slot>()
  while turns.size < most {
    group = least_heard(pending, counts, seats) else break
    turn = pending[group].pop() else panic("least_heard picks a group that has a candidate")

    // Spare time only shrinks, so a candidate who's passed over couldn't be paid for later either.
    if spare.can_pay(turn.bid.speaker, turn.seconds) {
      _ = spare.pay(turn.bid.speaker, turn.seconds)
      counts[group] += turn.seconds
      turns.push(turn)
    }
  }

  turns
}

fn turn_for(wait: Wait, seconds: Positive) -> Slot {
  Slot {
    bid: Bid { ..wait.bid, purpose: :floor },
    position: wait.position,
    seconds: min(wait.bid.seconds, seconds),
  }
}

// Of the groups with a candidate left, returns the first that has the lowest count per seat.
fn least_heard(pending: [List<Slot>], counts: [Int], seats: [Int]) -> Size? {
  var least: Size? = none
  for group, candidates in pending {
    if candidates.is_empty() { continue }
    if least is some(best)
        and i128(counts[best]) * seats[group] <= i128(counts[group]) * seats[best] {
      continue
    }

    least = group
  }

  least
}

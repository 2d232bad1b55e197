// Decides which of those who wait get a floor turn.
import ./plan { Count, Positive }
import ./roster { Bid, Speaker }
import ./slots { Wait }
import ./spare { Spare, had_room }

// What a floor turn answers, with its position in the item's queue or among the raised hands.
pub type Origin = request(Size) | hand(Size)

// A turn that spare time pays for.
pub data FloorTurn { speaker: Speaker, seconds: Positive, origin: Origin }

pub fn FloorTurn.position_in_queue(self) -> Size? {
  if @origin is :request(position) { position } else { none }
}

// Says that this is for the request or hand at its position, and lasts `longest` unless less was
// asked for.
pub spec fn FloorTurn.is_from(self, queue: [Bid], hands: [Speaker], longest: Int) -> Bool {
  match @origin {
    :request(position) => queue.get(position) is some(bid)
      and bid.is_request()
      and @speaker == bid.speaker
      and @seconds == min(bid.seconds, longest)
    :hand(position) => hands.get(position) == @speaker and @seconds == longest
  }
}

// How long the turns take, with their interpretation.
pub spec fn duration(turns: [FloorTurn]) -> Int {
  turns.sum(turn => turn.seconds + turn.speaker.delay)
}

spec fn is_candidate(turn: FloorTurn, waiting: [Wait], hands: [Speaker], longest: Int) -> Bool {
  match turn.origin {
    :request(position) => any wait in waiting {
      wait.position == position
        and wait.bid.is_request()
        and turn.speaker == wait.bid.speaker
        and turn.seconds == min(wait.bid.seconds, longest)
    }
    :hand(position) => hands.get(position) == turn.speaker and turn.seconds == longest
  }
}

// The turns that could be given: one for each request that waits, and then one for each hand.
pub fn candidates(waiting: [Wait], hands: [Speaker], longest: Positive) -> List<FloorTurn> {
  claim every turn in result { is_candidate(turn, waiting, hands, longest) }

  var turns = List<FloorTurn>()
  for wait in waiting {
    if wait.bid.kind == :reply { continue }

    seconds = min(wait.bid.seconds, longest)
    turns.push(FloorTurn { speaker: wait.bid.speaker, seconds, origin: :request(wait.position) })
  }

  for position, speaker in hands {
    turns.push(FloorTurn { speaker, seconds: longest, origin: :hand(position) })
  }

  turns
}

// Gives up to `most` of the `wanted` turns, one at a time. Each goes to the group with the lowest
// count per seat that has a candidate whom `spare` can pay for, and adds to that count.
pub fn hand_out(
  wanted: [FloorTurn],
  most: Count,
  take spare: Spare,
  take counts: List<Int>,
  seats: [Int],
) -> List<FloorTurn> {
  claim result.size <= most and duration(result) <= (old spare).total()
  claim every turn in result { wanted.has(turn) }

  // Any of them can be heard first.
  claim every turn in result { (old spare).has_room(turn.speaker, turn.seconds) }

  var pending = List.filled(seats.size, List<FloorTurn>())
  for candidate in reverse wanted {
    invariant every own in pending {
      every turn in own { wanted.has(turn) }
    }

    pending[candidate.speaker.group].push(candidate)
  }

  var turns = List<FloorTurn>()
  while turns.size < most {
    invariant every own in pending {
      every turn in own { wanted.has(turn) }
    }

    invariant duration(turns) + spare.total() == (old spare).total()

    group = least_heard(pending, counts, seats) else break
    turn = pending[group].pop() else panic("least_heard picks a group that has a candidate")

    // Spare time only shrinks, so a candidate who's passed over couldn't be paid for later either.
    if spare.can_pay(turn.speaker, turn.seconds) {
      proof had_room(spare, old spare, turn.speaker, turn.seconds)
      _ = spare.pay(turn.speaker, turn.seconds)
      counts[group] += turn.seconds
      turns.push(turn)
    }
  }

  turns
}

// Of the groups with a candidate left, returns the first that has the lowest count per seat.
fn least_heard(pending: [List<FloorTurn>], counts: [Int], seats: [Int]) -> Size? {
  var least: Size? = none
  for group, own in pending {
    if own.is_empty() { continue }
    if least is some(best)
        and i128(counts[best]) * seats[group] <= i128(counts[group]) * seats[best] {
      continue
    }

    least = group
  }

  least
}

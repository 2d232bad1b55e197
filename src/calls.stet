// Puts an item's speeches, replies and floor turns in the order that the chair calls them.
import ./floor { FloorTurn }
import ./plan { Positive, Timing }
import ./roster { Bid, Speaker }
import ./rotation { Rotation }
import ./slots { Lineup, Slot, Wait }

// What a report calls a turn, or the turn that someone is waiting for.
pub type Purpose = speech | reply | floor

pub fn purpose_of(bid: Bid) -> Purpose {
  if bid.is_request() { :speech } else { :reply }
}

// A turn of either kind in the running order.
pub type Call = listed(Slot) | floor(FloorTurn)

// One item of the running order: its turns as they'll be called, and those who have none.
pub data CallSheet { calls: List<Call>, waiting: List<Wait>, waiting_hands: List<Speaker> }

pub fn Call.speaker(self) -> Speaker {
  match self {
    :listed(slot) => slot.bid.speaker
    :floor(turn) => turn.speaker
  }
}

pub fn Call.seconds(self) -> Positive {
  match self {
    :listed(slot) => slot.seconds
    :floor(turn) => turn.seconds
  }
}

pub fn Call.purpose(self) -> Purpose {
  claim (result == :floor) == (self is :floor(_))

  match self {
    :listed(slot) => purpose_of(slot.bid)
    :floor(_) => :floor
  }
}

pub spec fn Call.is_last_word(self) -> Bool {
  self is :listed(slot) and slot.bid.kind == :last_word
}

// How long the calls take, with their interpretation.
pub spec fn duration(calls: [Call]) -> Int {
  calls.sum(call => call.seconds() + call.speaker().delay)
}

pub spec fn promised_to(calls: [Call], group: Int) -> Int {
  calls.sum(call => if call.purpose() == :speech and call.speaker().group == group {
    call.seconds()
  } else {
    0
  })
}

pub spec fn calls_for(listed: [Slot], from_floor: [FloorTurn]) -> [Call] {
  listed.map(slot => Call.listed(slot)) + from_floor.map(turn => Call.floor(turn))
}

proof fn totals_are_kept(listed: [Slot], from_floor: [FloorTurn]) {
  claim duration(calls_for(listed, from_floor))
    == slots.duration(listed) + floor.duration(from_floor)
  claim every group: Int {
    promised_to(calls_for(listed, from_floor), group) == slots.promised_to(listed, group)
  }

  prove duration(listed.map(slot => Call.listed(slot))) == slots.duration(listed)
}

pub spec fn CallSheet.has_nobody_after_last_word(self) -> Bool {
  every at, call in @calls {
    if call.is_last_word() { at == @calls.size - 1 }
  }
}

pub spec fn heard_first(timing: Timing) -> Purpose {
  if timing == :next { :reply } else { :speech }
}

// Those who have one of the turns `from_floor` no longer wait.
pub fn CallSheet.new(
  take lineup: Lineup,
  hands: [Speaker],
  from_floor: [FloorTurn],
  timing: Timing,
  rotation: Rotation,
) -> CallSheet {
  spec listed = (old lineup).slots

  claim is_permutation(result.calls, calls_for(listed, from_floor))
  claim duration(result.calls) == slots.duration(listed) + floor.duration(from_floor)
  claim every group: Int {
    promised_to(result.calls, group) == slots.promised_to(listed, group)
  }

  claim if slots.last_words(listed) <= 1 { result.has_nobody_after_last_word() }

  calls = in_speaking_order(lineup.slots, from_floor, timing, rotation)
  proof totals_are_kept(listed, from_floor)

  answered = Set.of(from_floor.map(turn => turn.origin))
  lineup.waiting.retain(wait => not answered.has(:request(wait.position)))

  var waiting_hands = List<Speaker>()
  for position, speaker in hands {
    if not answered.has(:hand(position)) { waiting_hands.push(speaker) }
  }

  CallSheet { calls, waiting: take lineup.waiting, waiting_hands }
}

// Replies and floor turns stand outside the rotation, and don't use up a group's turn.
pub fn in_speaking_order(
  listed: [Slot],
  from_floor: [FloorTurn],
  timing: Timing,
  rotation: Rotation,
) -> List<Call> {
  claim is_permutation(result, calls_for(listed, from_floor))
  claim every at, call in result {
    call.is_last_word() == (at >= result.size - slots.last_words(listed))
  }

  // If any turn but a last word is of the kind that's heard first, the list starts with one.
  claim if listed.any(
    slot => purpose_of(slot.bid) == heard_first(timing) and slot.bid.kind != :last_word
  ) {
    result[0].purpose() == heard_first(timing)
  }

  replies = listed.filter(slot => slot.bid.kind == :reply)
  last_word = listed.filter(slot => slot.bid.kind == :last_word)
  speeches = rotation.alternate(
    listed.filter(slot => slot.bid.kind == :ordinary),
    closer: last_word.first()?.bid.speaker.group,
  )

  prove every slot in speeches { slot.bid.kind == :ordinary }
  debate = match timing {
    :next => replies + speeches
    :end_of_item => speeches + replies
  }

  prove every slot in debate { slot.bid.kind != :last_word }
  prove last_word.size == slots.last_words(listed)
  prove is_permutation(debate + last_word, listed)
  prove is_permutation(
    (debate + last_word).map(slot => Call.listed(slot)),
    listed.map(slot => Call.listed(slot)),
  )
  debate.map(slot => Call.listed(slot))
    + from_floor.map(turn => Call.floor(turn))
    + last_word.map(slot => Call.listed(slot))
}

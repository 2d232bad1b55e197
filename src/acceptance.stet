// Decides whether an event is accepted. Nothing here changes the sitting.
part of sitting

// An accepted event, with its names looked up.
//
// A speech answers to the list as the chair saw it, so it brings along what was worked out from
// that: the item's `lineup`, and for a floor turn, the ledger once spare time has `paid` for it.
type Action =
  | listed_turn(slot: Slot, seconds: Positive, lineup: Lineup)
  | floor_turn(turn: FloorTurn, seconds: Positive, lineup: Lineup, paid: Ledger)
  | withdrawal(Speaker)
  | reply(Speaker)
  | hand(Speaker)
  | gift(giver: Size, receiver: Size?, seconds: Positive)
  | closing

// The position in the queue of the bid that this has heard.
fn Action.heard(self) -> Size? {
  match self {
    :listed_turn(slot, _, _) => slot.position
    :floor_turn(turn, _, _, _) => turn.position_in_queue()
    :withdrawal(_) | :reply(_) | :hand(_) | :gift(_, _, _) | :closing => none
  }
}

fn Sitting.accept(self, event: Event) -> Action fails Refusal {
  claim succeeds == @allows(event)
  claim if succeeds { @is_action_for(event, result) }

  if @is_over() { fail Refusal.sitting_is_over }
  match event {
    :spoke(speech) => @accept_speech(speech.speaker, speech.seconds)
    :withdrew(mention) => @accept_withdrawal(mention.speaker)
    :granted_reply(mention) => @accept_reply(mention.speaker)
    :raised_hand(mention) => @accept_hand(mention.speaker)
    :yielded(gift) => @accept_gift(gift)
    :closed => :closing
  }
}

// The chair may call anyone who has a turn on this item, even out of order.
fn Sitting.accept_speech(self, name: Str, seconds: Positive) -> Action {
  speaker = @speaker(name)
  lineup = @current_lineup()
  call = @next_call_of(speaker, lineup) else fail Refusal.no_turn(name)
  most = @ledger.left() - speaker.delay
  if seconds > most { fail Refusal.past_the_end(most) }

  match call {
    :listed(slot) => :listed_turn(slot, seconds, lineup)
    :floor(turn) => {
      paid = @after_floor_turn(speaker, min(seconds, turn.seconds))
      :floor_turn(turn, seconds, lineup, paid)
    }
  }
}

// The ledger once spare time has paid for `seconds` from the floor, and for the delay.
fn Sitting.after_floor_turn(self, speaker: Speaker, seconds: Seconds) -> Ledger {
  proved require @item < @queues.size
  proved require @spare().has_room(speaker, seconds)

  claim is_paid_from_spare_time(self, result, speaker, seconds)
  claim harms_nobody(self, result, speaker, seconds)
  claim result.length == @ledger.length
    and result.spent() == @ledger.spent() + seconds + speaker.delay

  var spare = @spare(), ledger = copy @ledger
  ledger.settle(spare.pay(speaker, seconds), speaker.group, seconds)
  proof stays_covered(@remaining_lineups(), @ledger, ledger, @item)
  ledger
}

fn Sitting.accept_withdrawal(self, name: Str) -> Action {
  speaker = @speaker(name)
  if not @hands.has(speaker) and not @queues[@item].any(bid => bid.speaker == speaker) {
    fail Refusal.no_request(name)
  }

  :withdrawal(speaker)
}

fn Sitting.accept_reply(self, name: Str) -> Action {
  speaker = @speaker(name)
  if @replies_granted >= @plan.rules.replies.per_item { fail Refusal.no_replies_left }
  :reply(speaker)
}

fn Sitting.accept_hand(self, name: Str) -> Action {
  speaker = @speaker(name)
  if @plan.rules.floor.per_item == 0 { fail Refusal.no_floor_turns }
  if @hands.has(speaker) or @queues[@item].any(bid => bid.speaker == speaker and bid.is_request()) {
    fail Refusal.already_asked(name)
  }

  :hand(speaker)
}

fn Sitting.accept_gift(self, gift: Yield) -> Action {
  giver = @group(gift.group)
  receiver: Size? = if gift.to is some(name) { @group(name) } else { none }
  if receiver == giver { fail Refusal.yields_to_itself }
  most = @ledger.accounts[giver].by_item[@item]
  if gift.seconds > most { fail Refusal.yields_too_much(most) }
  :gift(giver, receiver, gift.seconds)
}

fn Sitting.group(self, name: Str) -> Size {
  @roster.group(name) else fail Refusal.unknown_group(name)
}

fn Sitting.speaker(self, name: Str) -> Speaker {
  @roster.speaker(name) else fail Refusal.unknown_member(name)
}

// The rules that `Sitting.apply` is proved to keep. None of this is run.
part of sitting

// The member's turn is paid for, and leaves the queue.
spec fn is_after_speech(before: Sitting, after: Sitting, name: Str, seconds: Positive) -> Bool {
  before.turn_of(name) is some(call)
    and before.is_asked_for(call)
    and before.is_named(call.speaker(), name)
    and (if call is :floor(turn) {
      is_floor_turn_paid(before, after.ledger, turn, seconds)
    } else {
      is_charged_fairly(before.ledger, after.ledger, call, call.speaker().delay, seconds)
    })
    and is_floor_turn_counted(before, after, call, seconds)
    and is_overrun_counted(before.overruns, after.overruns, call, seconds)
    and is_used_up(before, after, call)
    and after.replies_granted == before.replies_granted
}

// Just the bid or the hand that `call` answers is gone.
spec fn is_used_up(before: Sitting, after: Sitting, call: Call) -> Bool {
  heard = match call {
    :listed(slot) => some(slot.position)
    :floor(turn) => if turn.origin is :request(position) { some(position) } else { none }
  }

  after.queues == before.queues_with(before.reordered_queue(heard))
    and after.hands
      == if call is :floor(turn) and turn.origin is :hand(position) {
        before.hands.without(position)
      } else {
        before.hands
      }
}

// This item's queue, with the requests that wait behind the listed speeches.
spec fn Sitting.reordered_queue(self, heard: Size?) -> [Bid] {
  queue_order.reordered(@queues[@item], @current_lineup(), heard)
}

spec fn Sitting.turn_of(self, name: Str) -> Call? {
  if @item == @queues.size {
    none
  } else {
    @next_call_of(try @roster.speaker(name), @current_lineup())
  }
}

spec fn Sitting.is_asked_for(self, call: Call) -> Bool {
  match call {
    :listed(slot) => slot.is_from(@queues[@item])
    :floor(turn) => turn.is_from(@queues[@item], @hands, @plan.rules.floor.seconds)
  }
}

spec fn Sitting.is_named(self, speaker: Speaker, name: Str) -> Bool {
  speaker.is_in(@plan) and @plan.members[speaker.member].name == name
}

spec fn Sitting.queues_with(self, current: [Bid]) -> [[Bid]] {
  @queues.with_item_at(@item, current)
}

spec fn Sitting.queues_without(self, position: Int) -> [[Bid]] {
  @queues_with(@queues[@item].without(position))
}

// What `seconds` of speech in `call`, and a wait of `delay`, do to the ledger.
spec fn is_charged_fairly(
  before: Ledger,
  after: Ledger,
  call: Call,
  delay: Int,
  seconds: Int,
) -> Bool {
  group = call.speaker().group
  as_reply = if call.purpose() == :reply { min(seconds, call.seconds()) } else { 0 }
  charged = seconds - as_reply
  had = before.accounts[group].by_item.sum()
  unused = before.unused - max(delay - before.interpretation.left, 0)
  from_reserves = max(charged - before.accounts.sum(account => account.by_item.sum()) - unused, 0)

  // The group pays for what was spoken, apart from a reply's allowance, and never for the delay.
  after.accounts[group].spent == before.accounts[group].spent + charged
    and after.accounts[group].by_item.sum() == max(had - charged, 0)
    and after.interpretation.spent == before.interpretation.spent + delay
    and after.replies.spent == before.replies.spent + as_reply
    // If the group can pay, nobody else does.
    and (charged > had or every other, account in before.accounts {
      other == group or after.accounts[other] == account
    })
    // The rest comes from unused time, then the other groups, and then the reserves.
    and after.unused == max(unused - max(charged - had, 0), 0)
    and ledger.others_paid(before.accounts, after.accounts, group, max(charged - had - unused, 0))
    and after.replies.left == max(before.replies.left - as_reply - from_reserves, 0)
    and every other, account in before.accounts {
      ledger.is_drawn_in_order(account.by_item, after.accounts[other].by_item)
    }
}

// Spare time pays for the turn and its delay. What's spoken past it is then an ordinary overrun.
spec fn is_floor_turn_paid(
  before: Sitting,
  after: Ledger,
  turn: FloorTurn,
  seconds: Positive,
) -> Bool {
  within = min(seconds, turn.seconds)
  paid = before.after_floor_turn(turn.speaker, within)
  is_paid_from_spare_time(before, paid, turn.speaker, within)
    and harms_nobody(before, paid, turn.speaker, within)
    and if seconds == within {
      after == paid
    } else {
      is_charged_fairly(paid, after, :floor(turn), 0, seconds - within)
    }
}

// The house pays what it can of the delay. The speaker's group pays what it can of the seconds, and
// then unused time does. The other groups pay the rest, and nobody pays more than they can spare.
spec fn is_paid_from_spare_time(
  before: Sitting,
  after: Ledger,
  speaker: Speaker,
  seconds: Int,
) -> Bool {
  lineups = before.remaining_lineups()
  spare = before.spare()
  items_left = before.plan.agenda.size - before.item
  replies = before.plan.rules.replies.per_item * items_left - before.replies_granted
  spare.is_left_by(before.ledger, lineups, replies * before.plan.longest_delay())
    and any bill: Bill {
      spare.is_billed(bill, speaker, seconds)
        and ledger.is_settled(before.ledger, after, bill, speaker.group, seconds, speaker.delay)
    }
}

// There's still time for every listed speech and reply, and the speaker's group has lost no more
// than was spoken.
spec fn harms_nobody(before: Sitting, after: Ledger, speaker: Speaker, seconds: Int) -> Bool {
  slots.is_covered(before.remaining_lineups(), after, before.item)
    and after.accounts[speaker.group].by_item.sum()
      >= before.ledger.accounts[speaker.group].by_item.sum() - seconds
}

// A floor turn counts toward the item's limit, and what was spoken within it toward its group's
// count.
spec fn is_floor_turn_counted(before: Sitting, after: Sitting, call: Call, seconds: Int) -> Bool {
  is_floor = call is :floor(_)
  after.floor_turns_heard == before.floor_turns_heard + (if is_floor { 1 } else { 0 })
    and every group, was in before.floor_seconds {
      has_spoken = is_floor and group == call.speaker().group
      after.floor_seconds[group]
        == if has_spoken { was + min(seconds, call.seconds()) } else { was }
    }
}

// What was spoken past the turn is added to the group's overrun, whoever's time paid for it.
spec fn is_overrun_counted(before: [Int], after: [Int], call: Call, seconds: Int) -> Bool {
  after.size == before.size and every group, was in before {
    has_overrun = group == call.speaker().group and seconds > call.seconds()
    after[group] == if has_overrun { was + seconds - call.seconds() } else { was }
  }
}

spec fn is_after_withdrawal(before: Sitting, after: Sitting, name: Str) -> Bool {
  is_withdrawn(before, before.reordered_queue(none), after, name)
}

// One of the member's hands, or of their bids in `queue`, is dropped, and no time moves.
spec fn is_withdrawn(before: Sitting, queue: [Bid], after: Sitting, name: Str) -> Bool {
  after.ledger == before.ledger
    and (is_bid_withdrawn(before, queue, after, name)
      or is_hand_withdrawn(before, queue, after, name))
}

// It's their last word only if that's all they have on this item.
spec fn is_bid_withdrawn(before: Sitting, queue: [Bid], after: Sitting, name: Str) -> Bool {
  after.hands == before.hands and any position, bid in queue {
    before.is_named(bid.speaker, name)
      and (bid.kind != :last_word or not after.has_asked(name))
      and after.queues == before.queues_with(queue.without(position))
      and after.replies_granted == before.replies_granted - (if bid.kind == :reply { 1 } else { 0 })
  }
}

spec fn is_hand_withdrawn(before: Sitting, queue: [Bid], after: Sitting, name: Str) -> Bool {
  after.queues == before.queues_with(queue)
    and after.replies_granted == before.replies_granted
    and any position, speaker in before.hands {
      before.is_named(speaker, name) and after.hands == before.hands.without(position)
    }
}

// Says that the member has a request, a reply or a hand on this item.
spec fn Sitting.has_asked(self, name: Str) -> Bool {
  @has_hand_up(name) or any bid in @queues[@item] { @plan.members[bid.speaker.member].name == name }
}

spec fn Sitting.has_hand_up(self, name: Str) -> Bool {
  any speaker in @hands { @plan.members[speaker.member].name == name }
}

spec fn is_after_grant(before: Sitting, after: Sitting, name: Str) -> Bool {
  is_granted(before, before.reordered_queue(none), after, name)
}

// The member has one more reply than in `queue`, and no time moves.
spec fn is_granted(before: Sitting, queue: [Bid], after: Sitting, name: Str) -> Bool {
  after.ledger == before.ledger
    and after.hands == before.hands
    and after.replies_granted == before.replies_granted + 1
    and any position, bid in after.queues[after.item] {
      bid.kind == :reply
        and after.is_named(bid.speaker, name)
        and after.queues_without(position) == before.queues_with(queue)
    }
}

// The member's hand follows the others, and no time moves.
spec fn is_after_hand(before: Sitting, after: Sitting, name: Str) -> Bool {
  after.ledger == before.ledger
    and after.replies_granted == before.replies_granted
    and after.queues == before.queues_with(before.reordered_queue(none))
    and after.hands.last() is some(speaker)
    and after.is_named(speaker, name)
    and after.hands == before.hands + [speaker]
}

// Only time on the current item moves, and the reserve for replies is left alone.
spec fn is_after_yield(before: Sitting, after: Sitting, gift: Yield) -> Bool {
  after.queues == before.queues_with(before.reordered_queue(none))
    and after.hands == before.hands
    and after.replies_granted == before.replies_granted
    and before.ledger.differs_only_on(after.ledger, before.item)
    and after.ledger.replies == before.ledger.replies
    and after.ledger.interpretation.spent == before.ledger.interpretation.spent
    and every giver in 0..before.plan.groups.size {
      before.plan.groups[giver].name != gift.group or match gift.to {
        some(name) => is_handed_over(before, after, giver, name, gift.seconds)
        none => is_given_to_house(before, after, giver, gift.seconds)
      }
    }
}

// What each group has on the current item once `giver` has parted with `seconds`.
spec fn kept_after(before: Sitting, giver: Int, seconds: Int) -> [Int] {
  had = before.ledger.accounts.map(account => account.by_item[before.item])
  had.with_item_at(giver, had[giver] - seconds)
}

// The named group gets exactly those seconds, and no other group gets any.
spec fn is_handed_over(
  before: Sitting,
  after: Sitting,
  giver: Int,
  receiver: Str,
  seconds: Int,
) -> Bool {
  after.ledger.interpretation == before.ledger.interpretation
    and after.ledger.unused == before.ledger.unused
    and every group, kept in kept_after(before, giver, seconds) {
      gain = if before.plan.groups[group].name == receiver { seconds } else { 0 }
      after.ledger.accounts[group].by_item[before.item] == kept + gain
    }
}

// What the reserve for interpretation doesn't keep goes to the other groups that are short.
spec fn is_given_to_house(before: Sitting, after: Sitting, giver: Int, seconds: Int) -> Bool {
  kept = kept_after(before, giver, seconds)
  needs = budget.needs_of(before.queues[before.item], kept, Size.of(giver))
  free = before.ledger.unused
    + seconds
    + before.ledger.interpretation.left
    - after.ledger.interpretation.left
  budget.is_shared_out(before.plan, after.ledger, before.item, kept, needs, before.overruns, free)
    and budget.refunds_overruns_last(after.ledger, before.item, kept, needs, before.overruns)
}

// The later items keep their requests, and the reserve for replies keeps just what they allow.
spec fn is_after_closing(before: Sitting, after: Sitting) -> Bool {
  rules = before.plan.rules.replies
  items_left = before.plan.agenda.size - before.item - 1
  after.queues[before.item + 1..] == before.queues[before.item + 1..]
    and after.hands.is_empty()
    and after.replies_granted == 0
    and after.ledger.replies.left
      == min(before.ledger.replies.left, rules.per_item * items_left * rules.seconds)
    and after.ledger.replies.spent == before.ledger.replies.spent
    and after.ledger.interpretation.spent == before.ledger.interpretation.spent
    and (every group, account in before.ledger.accounts {
      after.ledger.accounts[group].spent == account.spent
    })
    and if items_left == 0 {
      after.ledger.unused == before.plan.length_seconds - before.ledger.spent()
    } else {
      is_carried_forward(before, after)
    }
}

// What each group has on the next item, with what it has left on this one.
spec fn carried_over(before: Sitting) -> [Int] {
  before.ledger.accounts.map(
    account => account.by_item[before.item] + account.by_item[before.item + 1]
  )
}

// Each group's time goes to its own next item, where those that are short get what the house frees.
spec fn is_carried_forward(before: Sitting, after: Sitting) -> Bool {
  next = before.item + 1
  had = carried_over(before)
  free = before.ledger.unused
    + (before.ledger.replies.left - after.ledger.replies.left)
    + (before.ledger.interpretation.left - after.ledger.interpretation.left)
  needs = budget.needs_of(before.queues[next], had, none)
  budget.is_shared_out(before.plan, after.ledger, next, had, needs, before.overruns, free)
    and budget.refunds_overruns_last(after.ledger, next, had, needs, before.overruns)
    and every group, account in after.ledger.accounts {
      every item, seconds in account.by_item {
        item == next
          or seconds
            == if item == before.item { 0 } else { before.ledger.accounts[group].by_item[item] }
      }
    }
}

spec fn yielded_by(roster: Roster, group: Int, event: Event) -> Int {
  if event is :yielded(gift) and roster.group(gift.group) == group { gift.seconds } else { 0 }
}

// Which events are accepted.
spec fn Sitting.allows(self, event: Event) -> Bool {
  @item < @plan.agenda.size and match event {
    :spoke(speech) => @turn_of(speech.speaker) is some(call)
      and @ledger.spent() + speech.seconds + call.speaker().delay <= @plan.length_seconds
    :withdrew(mention) => @has_asked(mention.speaker)
    :granted_reply(mention) =>
      @plan.has_member(mention.speaker) and @replies_granted < @plan.rules.replies.per_item
    :raised_hand(mention) => @plan.has_member(mention.speaker)
      and @plan.rules.floor.per_item > 0
      and not @has_hand_up(mention.speaker)
      and every bid in @queues[@item] {
        bid.kind == :reply or @plan.members[bid.speaker.member].name != mention.speaker
      }
    :yielded(gift) => (if gift.to is some(name) {
      @plan.has_group(name) and name != gift.group
    } else {
      true
    })
      and any giver, group in @plan.groups {
        group.name == gift.group and gift.seconds <= @ledger.accounts[giver].by_item[@item]
      }
    :closed => true
  }
}

// Says that `action` is just what `event` asks for.
spec fn Sitting.is_action_for(self, event: Event, action: Action) -> Bool {
  match action {
    :listed_turn(slot, seconds, lineup) => @is_speech_in(event, :listed(slot), seconds, lineup)
    :floor_turn(turn, seconds, lineup, paid) => @is_speech_in(event, :floor(turn), seconds, lineup)
      and @floor_turns_heard < @plan.rules.floor.per_item
      and @spare().has_room(turn.speaker, turn.seconds)
      and paid == @after_floor_turn(turn.speaker, min(seconds, turn.seconds))
    :withdrawal(speaker) => event is :withdrew(mention) and @is_named(speaker, mention.speaker)
    :reply(speaker) => event is :granted_reply(mention) and @is_named(speaker, mention.speaker)
    :hand(speaker) => event is :raised_hand(mention) and @is_named(speaker, mention.speaker)
    :gift(giver, receiver, seconds) => event is :yielded(gift)
      and seconds == gift.seconds
      and @roster.group(gift.group) == giver
      and if gift.to is some(name) {
        receiver is not none and receiver == @roster.group(name)
      } else {
        receiver is none
      }
    :closing => event is :closed
  }
}

spec fn Sitting.is_speech_in(self, event: Event, call: Call, seconds: Int, lineup: Lineup) -> Bool {
  event is :spoke(speech)
    and seconds == speech.seconds
    and @turn_of(speech.speaker) == call
    and @is_named(call.speaker(), speech.speaker)
    and @is_asked_for(call)
    and lineup.divides(@queues[@item])
    and lineup == @current_lineup()
}

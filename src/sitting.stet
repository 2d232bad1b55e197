// The library's entry point: a sitting that's opened from a plan, and then told what happens.
part acceptance, running_order, sitting_rules

import ./budget
import ./calls { Call, CallSheet }
import ./events { Event, Refusal, Yield }
import ./floor { FloorTurn }
import ./ledger { Bill, Ledger }
import ./plan { Count, Plan, PlanError, Positive }
import ./queue_order
import ./roster { Bid, BidKind, Roster, Speaker }
import ./rotation { Rotation }
import ./slots { Lineup, Slot }
import ./shares { Seconds }
import ./spare { Spare, stays_covered }

pub type Sitting {
  pub readonly plan: Plan,
  internal readonly ledger: Ledger,
  pub readonly item: Size = 0,  // The position of the agenda item that's being debated.
  roster: Roster,
  queues: List<List<Bid>>,    // Each item's replies and then requests that are still to be heard.
  hands: List<Speaker> = [],  // The hands that are up on this item, in the order raised.
  rotation: Rotation,
  overruns: List<Int>,  // How long each group's members have spoken past their turns, in all.
  floor_seconds: List<Int>,  // How long they've spoken within their floor turns, in all.
  replies_granted: Size = 0,  // This counts only the current item's.
  floor_turns_heard: Size = 0,  // And so does this.
}
  // The seconds that the ledger accounts for are the sitting's length.
  claim @ledger.length == @plan.length_seconds
  // Each position stands for the same group, member or item as it does in the plan.
  claim @roster.is_of(@plan)
  claim @ledger.accounts.size == @plan.groups.size and @overruns.size == @plan.groups.size
  claim every account in @ledger.accounts { account.by_item.size == @plan.agenda.size }
  claim @floor_seconds.size == @plan.groups.size
  claim @item <= @queues.size and @queues.size == @plan.agenda.size
  // No group has time on an item that's closed.
  claim every account in @ledger.accounts {
    every closed in 0..@item { account.by_item[closed] == 0 }
  }
  claim every queue in @queues {
    every bid in queue { bid.speaker.is_in(@plan) }
  }
  claim every speaker in @hands { speaker.is_in(@plan) }
  // A reply is queued only if it's from this item, and it's as long as the rules say.
  claim every item, queue in @queues {
    every bid in queue {
      bid.is_request() or item == @item and bid.seconds == @plan.rules.replies.seconds
    }
  }
  // No item has two last words.
  claim every queue in @queues { queue.count(bid => bid.kind == :last_word) <= 1 }
  claim @replies_granted <= @plan.rules.replies.per_item
  claim @floor_turns_heard <= @plan.rules.floor.per_item
  claim every seconds in @overruns { seconds >= 0 }

pub fn Sitting.new(plan: Plan) -> Sitting fails PlanError {
  claim succeeds
    == (plan.has_valid_lists() and plan.has_valid_requests() and budget.is_long_enough(plan))
  claim if succeeds {
    identical(result.plan, plan) and result.item == 0 and result.replies_granted == 0
  }

  claim if succeeds {
    every item, queue in result.queues { roster.is_queue_of(queue, item, plan.requests, plan) }
  }

  claim if succeeds { result.hands.is_empty() }
  claim if succeeds { result.ledger.spent() == 0 and result.ledger.unused == 0 }
  claim if succeeds { result.overruns.all(seconds => seconds == 0) }
  claim if succeeds {
    result.floor_seconds.all(seconds => seconds == 0) and result.floor_turns_heard == 0
  }

  claim if succeeds { budget.is_shared_fairly(plan, result.ledger) }
  claim if succeeds { budget.follows_agenda(plan, result.ledger) }
  claim if succeeds { budget.has_fair_reserves(plan, result.ledger) }

  roster = Roster(plan)
  queues = roster.queues(plan)
  Sitting {
    plan,
    ledger: budget.opening(plan, queues),
    roster,
    queues,
    rotation: Rotation(plan.seats()),
    overruns: List.filled(plan.groups.size, 0),
    floor_seconds: List.filled(plan.groups.size, 0),
  }
}

pub fn Sitting.is_over(self) -> Bool { @item == @queues.size }

// An event that's refused changes nothing.
pub fn Sitting.apply(edit self, event: Event) fails Refusal {
  claim succeeds == (old self).allows(event)
  claim if fails { identical(self, old self) }
  claim if succeeds {
    match event {
      :spoke(speech) => is_after_speech(old self, self, speech.speaker, speech.seconds)
      :withdrew(mention) => is_after_withdrawal(old self, self, mention.speaker)
      :granted_reply(mention) => is_after_grant(old self, self, mention.speaker)
      :raised_hand(mention) => is_after_hand(old self, self, mention.speaker)
      :yielded(gift) => is_after_yield(old self, self, gift)
      :closed => is_after_closing(old self, self)
    }
  }

  claim identical(@plan, old @plan)
  claim @item == old @item + (if succeeds and event is :closed { 1 } else { 0 })
  claim if event is not :spoke(_) {
    @overruns == old @overruns and @floor_seconds == old @floor_seconds
  }

  claim if succeeds and event is not :spoke(_) {
    @floor_turns_heard == if event is :closed { 0 } else { old @floor_turns_heard }
  }

  // Apart from speeches, a group loses time only by yielding it, or when the sitting ends.
  claim if event is not :spoke(_) and not @is_over() {
    every group, account in (old @ledger).accounts {
      @ledger.accounts[group].by_item.sum()
        >= account.by_item.sum() - yielded_by(old @roster, group, event)
    }
  }

  // Apart from speeches, nothing takes from a reserve that the staff fixed until the sitting ends.
  claim if event is not :spoke(_) and not @is_over() {
    budget.keeps_fixed_reserve(@plan, old @ledger, @ledger)
  }

  action = @accept(event)
  @reorder_queue(action)
  prove if action is :gift(giver, _, seconds) {
    kept = kept_after(old self, giver, seconds)
    kept == kept_after(self, giver, seconds)
      and budget.needs_of(@queues[@item], kept, giver)
        == budget.needs_of((old @queues)[@item], kept, giver)
  }

  match take action {
    :listed_turn(slot, seconds, _) => @record_listed_turn(slot, seconds)
    :floor_turn(turn, seconds, _, paid) => @record_floor_turn(turn, seconds, paid)
    :withdrawal(speaker) => @withdraw(speaker)
    :reply(speaker) => @grant_reply(speaker)
    :hand(speaker) => @hands.push(speaker)
    :gift(giver, receiver, seconds) => @yield_time(giver, receiver, seconds)
    :closing => @close_item()
  }
}

// Before an accepted event takes effect, the requests that wait move behind the listed speeches, so
// that they get only what those leave. A bid that has just been heard leaves the queue here.
fn Sitting.reorder_queue(edit self, action: Action) {
  proved require @item < @queues.size
  proved require match action {
    :listed_turn(_, _, known) | :floor_turn(_, _, known, _) =>
      known.divides(@queues[@item]) and known == @current_lineup()
    else => true
  }

  claim identical(self, Sitting { ..old self, queues: @queues })
  claim @queues
    == if action is :closing {
      old @queues
    } else {
      (old self).queues_with((old self).reordered_queue(action.heard()))
    }

  claim action.heard() is not none or every group: Int {
    budget.asked_by(@queues[@item], group) == budget.asked_by((old @queues)[@item], group)
  }

  claim action is :closing
    or is_permutation(@queues[@item], queue_order.unheard((old @queues)[@item], action.heard()))

  // A closing is about to drop the whole queue.
  if action is :closing { return }

  lineup = match action {
    :listed_turn(_, _, known) | :floor_turn(_, _, known, _) => known
    else => @current_lineup()
  }

  queue_order.move_waiting_back(edit @queues[@item], lineup, action.heard())
}

fn Sitting.record_listed_turn(edit self, slot: Slot, seconds: Positive) {
  proved require seconds + slot.bid.speaker.delay <= @plan.length_seconds - @ledger.spent()

  claim is_charged_fairly(old @ledger, @ledger, :listed(slot), slot.bid.speaker.delay, seconds)
  claim is_overrun_counted(old @overruns, @overruns, :listed(slot), seconds)
  claim identical(self, Sitting {
    ..old self,
    ledger: @ledger,
    overruns: @overruns,
    rotation: @rotation,
  })

  speaker = slot.bid.speaker

  // Interpretation is paid first, so that an overrun can't take the time that it needs.
  @ledger.interpret(speaker.delay)
  as_reply = if slot.bid.kind == :reply { min(seconds, slot.seconds) } else { 0 }
  @ledger.pay_for_reply(as_reply)
  @ledger.charge(speaker.group, seconds - as_reply)

  @overruns[speaker.group] += max(seconds - slot.seconds, 0)
  if slot.bid.is_request() { @rotation.record_speech(speaker.group) }
}

// In `paid`, spare time has paid for the delay, and for what was spoken within the turn.
fn Sitting.record_floor_turn(edit self, turn: FloorTurn, seconds: Positive, take paid: Ledger) {
  proved require @floor_turns_heard < @plan.rules.floor.per_item
  proved require paid.length == @ledger.length
    and seconds - turn.seconds <= paid.length - paid.spent()
  proved require paid.accounts.size == @ledger.accounts.size
    and every group, account in paid.accounts {
      ledger.is_drawn_backwards(@ledger.accounts[group].by_item, account.by_item)
    }

  claim if seconds <= turn.seconds {
    @ledger == old paid
  } else {
    is_charged_fairly(old paid, @ledger, :floor(turn), 0, seconds - turn.seconds)
  }

  claim is_overrun_counted(old @overruns, @overruns, :floor(turn), seconds)
  claim is_floor_turn_counted(old self, self, :floor(turn), seconds)

  group = turn.speaker.group
  within = min(seconds, turn.seconds)
  paid.charge(group, seconds - within)
  @ledger = paid

  @overruns[group] += seconds - within
  @floor_seconds[group] += within
  @floor_turns_heard += 1
  if turn.origin is :hand(position) { _ = @hands.remove(position) }
}

// If the member has several things on this item, a reply goes first, and a last word goes last.
fn Sitting.withdraw(edit self, speaker: Speaker) {
  proved require speaker.is_in(@plan)

  claim is_withdrawn(old self, (old @queues)[@item], self, @plan.members[speaker.member].name)
  claim identical(self, Sitting {
    ..old self,
    queues: @queues,
    hands: @hands,
    replies_granted: @replies_granted,
  })

  if @find_bid(speaker, :reply) is some(reply) {
    _ = @queues[@item].remove(reply)
    @replies_granted -= 1
  } else if @find_bid(speaker, :ordinary) is some(request) {
    _ = @queues[@item].remove(request)
  } else if @hands.find(speaker) is some(hand) {
    _ = @hands.remove(hand)
  } else {
    last_word = @find_bid(speaker, :last_word) else panic("the withdrawal was accepted")
    _ = @queues[@item].remove(last_word)
  }
}

fn Sitting.find_bid(self, speaker: Speaker, kind: BidKind) -> Size? {
  try @queues[@item].find_where(bid => bid.kind == kind and bid.speaker == speaker)
}

fn Sitting.grant_reply(edit self, speaker: Speaker) {
  proved require speaker.is_in(@plan) and @replies_granted < @plan.rules.replies.per_item

  claim is_granted(old self, (old @queues)[@item], self, @plan.members[speaker.member].name)
  claim identical(self, Sitting { ..old self, queues: @queues, replies_granted: @replies_granted })

  // Replies are at the front of the queue, so they have first call on interpretation.
  position = @queues[@item].count(bid => bid.kind == :reply)
  reply = Bid { speaker, seconds: @plan.rules.replies.seconds, kind: :reply }
  @queues[@item].insert(position, reply)
  @replies_granted += 1
}

fn Sitting.yield_time(edit self, giver: Size, receiver: Size?, seconds: Positive) {
  claim identical(self, Sitting { ..old self, ledger: @ledger })
  claim budget.keeps_fixed_reserve(@plan, old @ledger, @ledger)
  claim (old @ledger).differs_only_on(@ledger, @item)
  claim @ledger.replies == old @ledger.replies
    and @ledger.interpretation.spent == old @ledger.interpretation.spent
  claim if receiver is some(group) {
    is_handed_over(old self, self, giver, @plan.groups[group].name, seconds)
  }

  claim if receiver is none { is_given_to_house(old self, self, giver, seconds) }
  claim every group, account in (old @ledger).accounts {
    @ledger.accounts[group].by_item.sum()
      >= account.by_item.sum() - (if group == giver { seconds } else { 0 })
  }

  @ledger.release(giver, @item, seconds)
  prove @ledger.accounts.map(account => account.by_item[@item])
    == kept_after(old self, giver, seconds)
  match receiver {
    some(group) => @ledger.grant(group, @item, seconds)
    none => @share_out(yielder: giver)
  }
}

fn Sitting.close_item(edit self) {
  claim is_after_closing(old self, self)
  claim @is_over() or budget.nobody_loses(old @ledger, @ledger)
  claim @is_over() or budget.keeps_fixed_reserve(@plan, old @ledger, @ledger)

  @queues[@item].clear()
  @hands.clear()
  @rotation = Rotation(@plan.seats())
  @replies_granted = 0
  @floor_turns_heard = 0
  if @item + 1 == @queues.size { @ledger.adjourn() } else { @ledger.carry_over(@item) }
  @item += 1
  if @is_over() { return }

  @ledger.trim_replies(@open_replies() * @plan.rules.replies.seconds)
  prove @ledger.accounts.map(account => account.by_item[@item]) == carried_over(old self)
  @share_out(yielder: none)
}

fn Sitting.share_out(edit self, yielder: Size?) {
  @ledger =
    budget.share_out(@plan, @ledger, @item, @queues[@item..], @open_replies(), @overruns, yielder)
}

// How many replies can still be granted, on this item and the later ones.
fn Sitting.open_replies(self) -> Count {
  @plan.rules.replies.per_item * (@queues.size - @item) - @replies_granted
}

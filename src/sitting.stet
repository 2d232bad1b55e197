// The library's entry point: a sitting that's opened from a plan, and then told what happens.
part running_order, sitting_rules

import ./budget
import ./calls { Call, CallSheet }
import ./events { Event, Refusal, Yield }
import ./floor { FloorTurn }
import ./ledger { Bill, Ledger }
import ./plan { Count, Plan, PlanError, Positive }
import ./queue_order
import ./roster { Bid, Roster, Speaker }
import ./rotation { Rotation }
import ./slots { Lineup, Slot }
import ./shares { Seconds }
import ./spare { Spare, stays_covered }

pub type Sitting {
  pub readonly plan: Plan,
  internal readonly ledger: Ledger,
  pub readonly item: Size = 0,  // The position of the agenda item that's being debated.
  roster: Roster,
  queues: List<List<Bid>>,    // Each item's replies and then requests that are still to be heard.
  hands: List<Speaker> = [],  // The hands that are up on this item, in the order raised.
  rotation: Rotation,
  overruns: List<Int>,  // How long each group's members have spoken past their turns, in all.
  floor_seconds: List<Int>,  // How long they've spoken within their floor turns, in all.
  replies_granted: Size = 0,  // This counts only the current item's.
  floor_turns_heard: Size = 0,  // And so does this.
}
  // The seconds that the ledger accounts for are the sitting's length.
  claim @ledger.length == @plan.length_seconds
  // Each position stands for the same group, member or item as it does in the plan.
  claim @roster.is_of(@plan)
  claim @ledger.accounts.size == @plan.groups.size and @overruns.size == @plan.groups.size
  claim every account in @ledger.accounts { account.by_item.size == @plan.agenda.size }
  claim @floor_seconds.size == @plan.groups.size
  claim @item <= @queues.size and @queues.size == @plan.agenda.size
  // No group has time on an item that's closed.
  claim every account in @ledger.accounts {
    every closed in 0..@item { account.by_item[closed] == 0 }
  }
  claim every queue in @queues {
    every bid in queue { bid.speaker.is_in(@plan) }
  }
  claim every speaker in @hands { speaker.is_in(@plan) }
  // A reply is queued only if it's from this item, and it's as long as the rules say.
  claim every item, queue in @queues {
    every bid in queue {
      bid.is_request() or item == @item and bid.seconds == @plan.rules.replies.seconds
    }
  }
  // No item has two last words.
  claim every queue in @queues { queue.count(bid => bid.kind == :last_word) <= 1 }
  claim @replies_granted <= @plan.rules.replies.per_item
  claim @floor_turns_heard <= @plan.rules.floor.per_item
  claim every seconds in @overruns { seconds >= 0 }

pub fn Sitting.new(plan: Plan) -> Sitting fails PlanError {
  claim succeeds
    == (plan.has_valid_lists() and plan.has_valid_requests() and budget.is_long_enough(plan))
  claim if succeeds {
    identical(result.plan, plan) and result.item == 0 and result.replies_granted == 0
  }

  claim if succeeds {
    every item, queue in result.queues { roster.is_queue_of(queue, item, plan.requests, plan) }
  }

  claim if succeeds { result.hands.is_empty() }
  claim if succeeds { result.ledger.spent() == 0 and result.ledger.unused == 0 }
  claim if succeeds { result.overruns.all(seconds => seconds == 0) }
  claim if succeeds {
    result.floor_seconds.all(seconds => seconds == 0) and result.floor_turns_heard == 0
  }

  claim if succeeds { budget.is_shared_fairly(plan, result.ledger) }
  claim if succeeds { budget.follows_agenda(plan, result.ledger) }
  claim if succeeds {
    budget.has_fair_reserves(plan, result.ledger, plan.longest_delay())
  }

  roster = Roster(plan)
  queues = roster.queues(plan)
  Sitting {
    plan,
    ledger: budget.opening(plan, queues),
    roster,
    queues,
    rotation: Rotation(plan.seats()),
    overruns: List.filled(plan.groups.size, 0),
    floor_seconds: List.filled(plan.groups.size, 0),
  }
}

pub fn Sitting.is_over(self) -> Bool { @item == @queues.size }

// An event that's refused changes nothing.
pub fn Sitting.apply(edit self, event: Event) fails Refusal {
  claim succeeds == (old self).allows(event)
  claim if fails { identical(self, old self) }
  claim if succeeds {
    match event {
      :spoke(speech) => is_after_speech(old self, self, speech.speaker, speech.seconds)
      :withdrew(mention) => is_after_withdrawal(old self, self, mention.speaker)
      :granted_reply(mention) => is_after_grant(old self, self, mention.speaker)
      :raised_hand(mention) => is_after_hand(old self, self, mention.speaker)
      :yielded(gift) => is_after_yield(old self, self, gift)
      :closed => is_after_closing(old self, self)
    }
  }

  claim identical(@plan, old @plan)
  claim @item == old @item + (if succeeds and event is :closed { 1 } else { 0 })
  claim if event is not :spoke(_) {
    @overruns == old @overruns and @floor_seconds == old @floor_seconds
  }

  claim if succeeds and event is not :spoke(_) {
    @floor_turns_heard == if event is :closed { 0 } else { old @floor_turns_heard }
  }

  // Apart from speeches, a group loses time only by yielding it, or when the sitting ends.
  claim if event is not :spoke(_) and not @is_over() {
    every group, account in (old @ledger).accounts {
      @ledger.accounts[group].by_item.sum()
        >= account.by_item.sum() - yielded_by(old @roster, group, event)
    }
  }

  // Apart from speeches, nothing takes from a reserve that the staff fixed until the sitting ends.
  claim if event is not :spoke(_)
      and not @is_over()
      and @plan.rules.interpretation.reserve_seconds is not none {
    @ledger.interpretation.left >= (old @ledger).interpretation.left
  }

  if @is_over() { fail Refusal.sitting_is_over }
  match event {
    :spoke(speech) => @record_speech(speech.speaker, speech.seconds)
    :withdrew(mention) => @withdraw(mention.speaker)
    :granted_reply(mention) => @grant_reply(mention.speaker)
    :raised_hand(mention) => @raise_hand(mention.speaker)
    :yielded(gift) => @yield_time(gift)
    :closed => @close_item()
  }
}

// The chair may call anyone who has a turn on this item, even out of order.
fn Sitting.record_speech(edit self, name: Str, seconds: Positive) {
  proved require @item < @queues.size

  claim if succeeds { is_after_speech(old self, self, name, seconds) }

  speaker = @speaker(name)
  lineup = @current_lineup()
  call = @next_call_of(speaker, lineup) else fail Refusal.no_turn(name)
  most = @ledger.left() - speaker.delay
  if seconds > most { fail Refusal.past_the_end(most) }

  // If the member made the same request twice, the first of them has the earlier turn.
  var queue = queue_order.move_waiting_back(@queues[@item], lineup)
  prove queue == @reordered_queue() and @turn_of(name) == call
  match call.origin() {
    :queued(position) => {
      heard = @queues[@item][position]
      _ = queue.remove(queue.find(heard) else panic("no request was dropped"))
    }
    :hand(position) => _ = @hands.remove(position)
  }

  match call {
    :listed(slot) => @pay_for_listed_turn(slot, seconds)
    :floor(turn) => {
      @pay_for_floor_turn(turn, seconds)
      @floor_seconds[speaker.group] += min(seconds, turn.seconds)
      @floor_turns_heard += 1
    }
  }

  if call.purpose() == :speech { @rotation.record_speech(speaker.group) }
  @overruns[speaker.group] += max(seconds - call.seconds(), 0)
  @queues[@item] = queue
}

fn Sitting.pay_for_listed_turn(edit self, slot: Slot, seconds: Positive) {
  proved require seconds + slot.bid.speaker.delay <= @plan.length_seconds - @ledger.spent()

  claim identical(self, Sitting { ..old self, ledger: @ledger })
  claim is_charged_fairly(old @ledger, @ledger, :listed(slot), slot.bid.speaker.delay, seconds)

  // Interpretation is paid first, so that an overrun can't take the time that it needs.
  @ledger.interpret(slot.bid.speaker.delay)
  as_reply = if slot.bid.kind == :reply { min(seconds, slot.seconds) } else { 0 }
  @ledger.pay_for_reply(as_reply)
  @ledger.charge(slot.bid.speaker.group, seconds - as_reply)
}

fn Sitting.pay_for_floor_turn(edit self, turn: FloorTurn, seconds: Positive) {
  proved require @item < @queues.size
  proved require @spare().has_room(turn.speaker, turn.seconds)
  proved require seconds + turn.speaker.delay <= @plan.length_seconds - @ledger.spent()

  claim identical(self, Sitting { ..old self, ledger: @ledger })
  claim is_floor_turn_paid(old self, @ledger, turn, seconds)

  within = min(seconds, turn.seconds)
  @ledger = @after_floor_turn(turn.speaker, within)
  @ledger.charge(turn.speaker.group, seconds - within)
}

// The ledger once spare time has paid for `seconds` from the floor, and for the delay.
fn Sitting.after_floor_turn(self, speaker: Speaker, seconds: Seconds) -> Ledger {
  proved require @item < @queues.size
  proved require @spare().has_room(speaker, seconds)

  claim is_paid_from_spare_time(self, result, speaker, seconds)
  claim harms_nobody(self, result, speaker, seconds)
  claim result.length == @ledger.length
    and result.spent() == @ledger.spent() + seconds + speaker.delay

  var spare = @spare(), ledger = copy @ledger
  ledger.settle(spare.pay(speaker, seconds), speaker.group, seconds)
  proof stays_covered(@remaining_lineups(), @ledger, ledger, @item)
  ledger
}

fn Sitting.withdraw(edit self, name: Str) {
  claim if succeeds { is_after_withdrawal(old self, self, name) }

  speaker = @speaker(name)
  var queue = @reordered_queue()
  position = queue.find_where(bid => bid.speaker == speaker and bid.kind != :last_word)
    else queue.find_where(bid => bid.speaker == speaker)
  if position is none {
    _ = @hands.remove(@hands.find(speaker) else fail Refusal.no_request(name))
  } else if position is some(at) and queue.remove(at).kind == :reply {
    @replies_granted -= 1
  }

  @queues[@item] = queue
}

fn Sitting.grant_reply(edit self, name: Str) {
  claim if succeeds { is_after_grant(old self, self, name) }

  speaker = @speaker(name)
  rules = @plan.rules.replies
  if @replies_granted >= rules.per_item { fail Refusal.no_replies_left }

  @queues[@item] = @reordered_queue()

  // Replies are at the front of the queue, so they have first call on interpretation.
  position = @queues[@item].count(bid => bid.kind == :reply)
  @queues[@item].insert(position, Bid { speaker, seconds: rules.seconds, kind: :reply })
  @replies_granted += 1
}

fn Sitting.raise_hand(edit self, name: Str) {
  claim if succeeds { is_after_hand(old self, self, name) }

  speaker = @speaker(name)
  if @plan.rules.floor.per_item == 0 { fail Refusal.no_floor_turns }
  if @hands.has(speaker) or @queues[@item].any(bid => bid.speaker == speaker and bid.is_request()) {
    fail Refusal.already_asked(name)
  }

  @queues[@item] = @reordered_queue()
  @hands.push(speaker)
}

fn Sitting.yield_time(edit self, gift: Yield) {
  claim if succeeds { is_after_yield(old self, self, gift) }

  giver = @group(gift.group)
  receiver: Size? = if gift.to is some(name) { @group(name) } else { none }
  if receiver == giver { fail Refusal.yields_to_itself }
  most = @ledger.accounts[giver].by_item[@item]
  if gift.seconds > most { fail Refusal.yields_too_much(most) }

  @queues[@item] = @reordered_queue()
  @ledger.release(giver, @item, gift.seconds)
  spec kept = kept_after(old self, giver, gift.seconds)
  prove @ledger.accounts.map(account => account.by_item[@item]) == kept
  prove budget.needs_of(@queues[@item], kept, giver)
    == budget.needs_of((old @queues)[@item], kept, giver)
  match receiver {
    some(group) => @ledger.grant(group, @item, gift.seconds)
    none => @share_out(yielder: giver)
  }
}

fn Sitting.close_item(edit self) {
  claim is_after_closing(old self, self)

  @queues[@item].clear()
  @hands.clear()
  @rotation = Rotation(@plan.seats())
  @replies_granted = 0
  @floor_turns_heard = 0
  if @item + 1 == @queues.size { @ledger.adjourn() } else { @ledger.carry_over(@item) }
  @item += 1
  if @is_over() { return }

  @ledger.trim_replies(@open_replies() * @plan.rules.replies.seconds)
  prove @ledger.accounts.map(account => account.by_item[@item]) == carried_over(old self)
  @share_out(yielder: none)
}

// This item's queue, with the requests that wait behind the listed speeches. An accepted event puts
// it in this order before it takes effect, so that they get only what the listed speeches leave.
fn Sitting.reordered_queue(self) -> List<Bid> {
  claim is_permutation(result, @queues[@item])
  claim queue_order.is_waiting_moved_back(@queues[@item], @current_lineup(), result)
  claim every group: Int {
    budget.asked_by(result, group) == budget.asked_by(@queues[@item], group)
  }

  queue_order.move_waiting_back(@queues[@item], @current_lineup())
}

fn Sitting.share_out(edit self, yielder: Size?) {
  @ledger =
    budget.share_out(@plan, @ledger, @item, @queues[@item..], @open_replies(), @overruns, yielder)
}

// How many replies can still be granted, on this item and the later ones.
fn Sitting.open_replies(self) -> Count {
  @plan.rules.replies.per_item * (@queues.size - @item) - @replies_granted
}

fn Sitting.group(self, name: Str) -> Size {
  @roster.group(name) else fail Refusal.unknown_group(name)
}

fn Sitting.speaker(self, name: Str) -> Speaker {
  @roster.speaker(name) else fail Refusal.unknown_member(name)
}

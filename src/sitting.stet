// The library's entry point: a sitting that's opened from a plan, and then told what happens.
part sitting_rules

import ./budget
import ./events { Event, Refusal, Yield }
import ./floor
import ./ledger { Bill, Ledger }
import ./plan { Count, Plan, PlanError, Positive }
import ./queue_order
import ./roster { Bid, Purpose, Roster, Speaker }
import ./rotation { Rotation }
import ./slots { Lineup, Slot }
import ./shares { Seconds }
import ./spare { Spare, stays_covered }

pub type Sitting {
  pub readonly plan: Plan,
  internal readonly ledger: Ledger,
  pub readonly item: Size = 0,  // The position of the agenda item that's being debated.
  roster: Roster,
  queues: List<List<Bid>>,  // Each item's replies, requests and hands that are still to be heard.
  rotation: Rotation,
  overruns: List<Int>,  // How long each group's members have spoken past their turns, in all.
  floor_seconds: List<Int>,  // How long they've spoken within their floor turns, in all.
  replies_granted: Size = 0,  // This counts only the current item's.
  floor_turns_heard: Size = 0,  // And so does this.
}
  // The seconds that the ledger accounts for are the sitting's length.
  claim @ledger.length == @plan.length_seconds
  // Each position stands for the same group, member or item as it does in the plan.
  claim @roster.is_of(@plan)
  claim @ledger.accounts.size == @plan.groups.size and @overruns.size == @plan.groups.size
  claim every account in @ledger.accounts { account.by_item.size == @plan.agenda.size }
  claim @floor_seconds.size == @plan.groups.size
  claim @item <= @queues.size and @queues.size == @plan.agenda.size
  // No group has time on an item that's closed.
  claim every account in @ledger.accounts {
    every closed in 0..@item { account.by_item[closed] == 0 }
  }
  claim every queue in @queues {
    every bid in queue { bid.speaker.is_in(@plan) }
  }
  // A reply or a hand is waiting only if it's from this item, and it's as long as the rules say.
  claim every item, queue in @queues {
    every bid in queue {
      match bid.purpose {
        :speech => true
        :reply => item == @item and bid.seconds == @plan.rules.replies.seconds
        :floor => item == @item and bid.seconds == @plan.rules.floor.seconds
      }
    }
  }
  // No item has two last words.
  claim every queue in @queues { queue.count(bid => bid.last_word) <= 1 }
  claim @replies_granted <= @plan.rules.replies.per_item
  claim @floor_turns_heard <= @plan.rules.floor.per_item
  claim every seconds in @overruns { seconds >= 0 }

pub fn Sitting.new(plan: Plan) -> Sitting fails PlanError {
  claim succeeds
    == (plan.has_valid_lists() and plan.has_valid_requests() and budget.is_long_enough(plan))
  claim if succeeds {
    identical(result.plan, plan) and result.item == 0 and result.replies_granted == 0
  }

  claim if succeeds {
    every item, queue in result.queues { roster.is_queue_of(queue, item, plan.requests, plan) }
  }

  claim if succeeds { result.ledger.spent() == 0 and result.ledger.unused == 0 }
  claim if succeeds { result.overruns.all(seconds => seconds == 0) }
  claim if succeeds {
    result.floor_seconds.all(seconds => seconds == 0) and result.floor_turns_heard == 0
  }

  claim if succeeds { budget.is_shared_fairly(plan, result.ledger) }
  claim if succeeds { budget.follows_agenda(plan, result.ledger) }
  claim if succeeds {
    budget.has_fair_reserves(plan, result.ledger, plan.longest_delay())
  }

  roster = Roster(plan)
  queues = roster.queues(plan)
  Sitting {
    plan,
    ledger: budget.opening(plan, queues),
    roster,
    queues,
    rotation: Rotation(plan.seats()),
    overruns: List.filled(plan.groups.size, 0),
    floor_seconds: List.filled(plan.groups.size, 0),
  }
}

pub fn Sitting.is_over(self) -> Bool { @item == @queues.size }

// An event that's refused changes nothing.
pub fn Sitting.apply(edit self, event: Event) fails Refusal {
  claim succeeds == (old self).allows(event)
  claim if fails { identical(self, old self) }
  claim if succeeds {
    match event {
      :spoke(speech) => is_after_speech(old self, self, speech.speaker, speech.seconds)
      :withdrew(mention) => is_after_withdrawal(old self, self, mention.speaker)
      :granted_reply(mention) => is_after_grant(old self, self, mention.speaker)
      :raised_hand(mention) => is_after_hand(old self, self, mention.speaker)
      :yielded(gift) => is_after_yield(old self, self, gift)
      :closed => is_after_closing(old self, self)
    }
  }

  claim identical(@plan, old @plan)
  claim @item == old @item + (if succeeds and event is :closed { 1 } else { 0 })
  claim if event is not :spoke(_) {
    @overruns == old @overruns and @floor_seconds == old @floor_seconds
  }

  claim if succeeds and event is not :spoke(_) {
    @floor_turns_heard == if event is :closed { 0 } else { old @floor_turns_heard }
  }

  // Apart from speeches, a group loses time only by yielding it, or when the sitting ends.
  claim if event is not :spoke(_) and not @is_over() {
    every group, account in (old @ledger).accounts {
      @ledger.accounts[group].by_item.sum()
        >= account.by_item.sum() - yielded_by(old @roster, group, event)
    }
  }

  // Apart from speeches, nothing takes from a reserve that the staff fixed until the sitting ends.
  claim if event is not :spoke(_)
      and not @is_over()
      and @plan.rules.interpretation.reserve_seconds is not none {
    @ledger.interpretation.left >= (old @ledger).interpretation.left
  }

  if @is_over() { fail Refusal.sitting_is_over }
  match event {
    :spoke(speech) => @record_speech(speech.speaker, speech.seconds)
    :withdrew(mention) => @withdraw(mention.speaker)
    :granted_reply(mention) => @grant_reply(mention.speaker)
    :raised_hand(mention) => @raise_hand(mention.speaker)
    :yielded(gift) => @yield_time(gift)
    :closed => @close_item()
  }
}

// The chair may call anyone who has a turn on this item, even out of order.
fn Sitting.record_speech(edit self, name: Str, seconds: Positive) {
  proved require @item < @queues.size

  claim if succeeds { is_after_speech(old self, self, name, seconds) }

  speaker = @speaker(name)
  lineup = @lineup()
  slot = @next_slot_of(speaker, lineup) else fail Refusal.no_turn(name)
  most = @ledger.left() - speaker.delay
  if seconds > most { fail Refusal.past_the_end(most) }

  // If the member made the same request twice, the first of them has the earlier turn.
  var queue = queue_order.move_waiting_back(@queues[@item], lineup)
  prove queue == @listed_first() and @turn_of(name) == slot
  _ = queue.remove(queue.find(@queues[@item][slot.position]) else panic("no request was dropped"))

  if slot.bid.purpose == :floor {
    @pay_for_floor_turn(slot, seconds)
    @floor_seconds[speaker.group] += min(seconds, slot.seconds)
    @floor_turns_heard += 1
  } else {
    @pay_for_listed_turn(slot, seconds)
  }

  if slot.bid.purpose == :speech { @rotation.record_speech(speaker.group) }
  @overruns[speaker.group] += max(seconds - slot.seconds, 0)
  @queues[@item] = queue
}

fn Sitting.pay_for_listed_turn(edit self, slot: Slot, seconds: Positive) {
  proved require seconds + slot.bid.speaker.delay <= @plan.length_seconds - @ledger.spent()

  claim identical(self, Sitting { ..old self, ledger: @ledger })
  claim is_charged_fairly(old @ledger, @ledger, slot, slot.bid.speaker.delay, seconds)

  // Interpretation is paid first, so that an overrun can't take the time that it needs.
  @ledger.interpret(slot.bid.speaker.delay)
  as_reply = if slot.bid.purpose == :reply { min(seconds, slot.seconds) } else { 0 }
  @ledger.pay_for_reply(as_reply)
  @ledger.charge(slot.bid.speaker.group, seconds - as_reply)
}

fn Sitting.pay_for_floor_turn(edit self, slot: Slot, seconds: Positive) {
  proved require @item < @queues.size and slot.bid.purpose == :floor
  proved require @spare(@listed()).has_room(slot.bid.speaker, slot.seconds)
  proved require seconds + slot.bid.speaker.delay <= @plan.length_seconds - @ledger.spent()

  claim identical(self, Sitting { ..old self, ledger: @ledger })
  claim is_floor_turn_paid(old self, @ledger, slot, seconds)

  within = min(seconds, slot.seconds)
  @ledger = @after_floor_turn(slot.bid.speaker, within)
  @ledger.charge(slot.bid.speaker.group, seconds - within)
}

// The ledger once spare time has paid for `seconds` from the floor, and for the delay.
fn Sitting.after_floor_turn(self, speaker: Speaker, seconds: Seconds) -> Ledger {
  proved require @item < @queues.size
  proved require @spare(@listed()).has_room(speaker, seconds)

  claim is_paid_from_spare_time(self, result, speaker, seconds)
  claim harms_nobody(self, result, speaker, seconds)
  claim result.length == @ledger.length
    and result.spent() == @ledger.spent() + seconds + speaker.delay

  var spare = @spare(@listed()), ledger = copy @ledger
  ledger.settle(spare.pay(speaker, seconds), speaker.group, seconds)
  proof stays_covered(@listed(), @ledger, ledger, @item)
  ledger
}

fn Sitting.withdraw(edit self, name: Str) {
  claim if succeeds { is_after_withdrawal(old self, self, name) }

  speaker = @speaker(name)
  var queue = @listed_first()
  position = queue.find_where(bid => bid.speaker == speaker and not bid.last_word)
    else queue.find_where(bid => bid.speaker == speaker)
    else fail Refusal.no_request(name)
  if queue.remove(position).purpose == :reply { @replies_granted -= 1 }
  @queues[@item] = queue
}

fn Sitting.grant_reply(edit self, name: Str) {
  claim if succeeds { is_after_grant(old self, self, name) }

  speaker = @speaker(name)
  rules = @plan.rules.replies
  if @replies_granted >= rules.per_item { fail Refusal.no_replies_left }

  @queues[@item] = @listed_first()

  // Replies are at the front of the queue, so they have first call on interpretation.
  position = @queues[@item].count(bid => bid.purpose == :reply)
  @queues[@item].insert(position, Bid { speaker, seconds: rules.seconds, purpose: :reply })
  @replies_granted += 1
}

fn Sitting.raise_hand(edit self, name: Str) {
  claim if succeeds { is_after_hand(old self, self, name) }

  speaker = @speaker(name)
  rules = @plan.rules.floor
  if rules.per_item == 0 { fail Refusal.no_floor_turns }
  if @queues[@item].any(bid => bid.speaker == speaker and bid.purpose != :reply) {
    fail Refusal.already_asked(name)
  }

  @queues[@item] = @listed_first()
  @queues[@item].push(Bid { speaker, seconds: rules.seconds, purpose: :floor })
}

fn Sitting.yield_time(edit self, gift: Yield) {
  claim if succeeds { is_after_yield(old self, self, gift) }

  giver = @group(gift.group)
  receiver: Size? = if gift.to is some(name) { @group(name) } else { none }
  if receiver == giver { fail Refusal.yields_to_itself }
  most = @ledger.accounts[giver].by_item[@item]
  if gift.seconds > most { fail Refusal.yields_too_much(most) }

  @queues[@item] = @listed_first()
  @ledger.release(giver, @item, gift.seconds)
  spec kept = kept_after(old self, giver, gift.seconds)
  prove @ledger.accounts.map(account => account.by_item[@item]) == kept
  prove budget.needs_of(@queues[@item], kept, giver)
    == budget.needs_of((old @queues)[@item], kept, giver)
  match receiver {
    some(group) => @ledger.grant(group, @item, gift.seconds)
    none => @share_out(yielder: giver)
  }
}

fn Sitting.close_item(edit self) {
  claim is_after_closing(old self, self)

  @queues[@item].clear()
  @rotation = Rotation(@plan.seats())
  @replies_granted = 0
  @floor_turns_heard = 0
  if @item + 1 == @queues.size { @ledger.adjourn() } else { @ledger.carry_over(@item) }
  @item += 1
  if @is_over() { return }

  @ledger.trim_replies(@open_replies() * @plan.rules.replies.seconds)
  prove @ledger.accounts.map(account => account.by_item[@item]) == carried_over(old self)
  @share_out(yielder: none)
}

// This item's queue, with the requests that wait behind the listed speeches. An accepted event puts
// it in this order before it takes effect, so that they get only what the listed speeches leave.
fn Sitting.listed_first(self) -> List<Bid> {
  claim is_permutation(result, @queues[@item])
  claim queue_order.is_waiting_moved_back(@queues[@item], @lineup(), result)
  claim every group: Int {
    budget.asked_by(result, group) == budget.asked_by(@queues[@item], group)
  }

  queue_order.move_waiting_back(@queues[@item], @lineup())
}

fn Sitting.share_out(edit self, yielder: Size?) {
  @ledger =
    budget.share_out(@plan, @ledger, @item, @queues[@item..], @open_replies(), @overruns, yielder)
}

// How many replies can still be granted, on this item and the later ones.
fn Sitting.open_replies(self) -> Count {
  @plan.rules.replies.per_item * (@queues.size - @item) - @replies_granted
}

fn Sitting.group(self, name: Str) -> Size {
  @roster.group(name) else fail Refusal.unknown_group(name)
}

fn Sitting.speaker(self, name: Str) -> Speaker {
  @roster.speaker(name) else fail Refusal.unknown_member(name)
}

spec fn Sitting.turn_of(self, name: Str) -> Slot? {
  if @item == @queues.size { none } else { @next_slot_of(try @roster.speaker(name), @lineup()) }
}

// `lineup` is this item's.
fn Sitting.next_slot_of(self, speaker: Speaker, lineup: Lineup) -> Slot? {
  proved require @item < @queues.size
  proved require every slot in lineup.slots {
    slot.is_from(@queues[@item]) and slot.bid.purpose != :floor
  }

  claim if result is some(slot) { slot.bid.speaker == speaker and @is_asked_for(slot) }

  // It's one of their turns. If they have several kinds, it's the one that's heard first.
  spec turns = lineup.slots
  spec first = if @plan.rules.replies.timing == :next { Purpose.reply } else { Purpose.speech }
  claim if turns.all(turn => turn.bid.speaker != speaker) {
    result == @floor_turns().first_where(turn => turn.bid.speaker == speaker)
  } else if turns.all(turn => turn.bid.speaker != speaker or turn.is_last_word())
      and @floor_turns().first_where(turn => turn.bid.speaker == speaker) is some(from_floor) {
    result == from_floor
  } else {
    result is some(slot) and turns.has(slot)
  }

  claim if result is some(slot) and slot.bid.purpose == :floor {
    @floor_turns_heard < @plan.rules.floor.per_item
      and @spare(@listed()).has_room(speaker, slot.seconds)
  }

  claim if result is some(slot) and slot.bid.purpose != first {
    every turn in turns {
      turn.bid.speaker != speaker or turn.bid.purpose != first or turn.is_last_word()
    }
  }

  // A last word is never used up while its speaker has another turn.
  claim if result is some(slot) and slot.is_last_word() {
    every turn in turns + @floor_turns() { turn.bid.speaker != speaker or turn.is_last_word() }
  }

  // Floor turns are slow to work out, and follow every turn but a last word.
  own = lineup.slots.filter(slot => slot.bid.speaker == speaker)
  if own.all(slot => slot.is_last_word())
      and @floor_turns().first_where(slot => slot.bid.speaker == speaker) is some(turn) {
    return turn
  }

  try @speaking_order(own, @rotation).first()
}

// The speakers of this item and each later one, in the order that they'll be called. A Report has
// the same by name.
internal fn Sitting.running_order(self) -> List<Lineup> {
  claim result.size == @queues.size - @item
  claim every lineup in result {
    every slot in lineup.slots { slot.bid.speaker.is_in(@plan) }
  }

  // Those who may speak now are just those that it lists first.
  claim if result.size > 0 and @lineup() returns current and @floor_turns() returns from_floor {
    is_permutation(result[0].slots, current.slots + from_floor)
  }

  // Nobody is listed after a last word.
  claim every lineup in result {
    every at, slot in lineup.slots {
      if slot.bid.last_word and slot.bid.purpose == :speech { at == lineup.slots.size - 1 }
    }
  }

  // It ends on time, and its speeches promise no group more than it has, in all or on this item.
  claim @ledger.spent() + result.sum(lineup => slots.duration(lineup.slots)) <= @plan.length_seconds
  claim every group, account in @ledger.accounts {
    result.sum(lineup => slots.promised_to(lineup.slots, group)) <= account.by_item.sum()
  }

  claim every group, account in @ledger.accounts {
    result.size == 0 or slots.promised_to(result[0].slots, group) <= account.by_item[@item]
  }

  var lineups = @listed()
  if not @is_over() { lineups[0].add_floor_turns(@floor_turns()) }

  fresh = Rotation(@plan.seats())
  for ahead, edit lineup in lineups {
    rotation = if ahead == 0 { @rotation } else { fresh }
    lineup.slots = @speaking_order(lineup.slots, rotation)
  }

  lineups
}

// Replies and floor turns stand outside the rotation, and don't use up a group's turn.
fn Sitting.speaking_order(self, turns: [Slot], rotation: Rotation) -> List<Slot> {
  claim is_permutation(result, turns)
  claim every at, slot in result {
    slot.is_last_word() == (at >= turns.size - slots.last_words(turns))
  }

  // If any turn but a last word is of the kind that's heard first, the list starts with one.
  spec first = if @plan.rules.replies.timing == :next { Purpose.reply } else { Purpose.speech }
  claim if turns.any(turn => turn.bid.purpose == first and not turn.is_last_word()) {
    result[0].bid.purpose == first
  }

  replies = turns.filter(slot => slot.bid.purpose == :reply)
  from_floor = turns.filter(slot => slot.bid.purpose == :floor)
  last_word = turns.filter(slot => slot.is_last_word())
  speeches = rotation.alternate(
    turns.filter(slot => slot.bid.purpose == :speech and not slot.is_last_word()),
    closer: last_word.first()?.bid.speaker.group,
  )

  prove every slot in speeches { slot.bid.purpose == :speech and not slot.is_last_word() }
  debate = match @plan.rules.replies.timing {
    :next => replies + speeches + from_floor
    :end_of_item => speeches + replies + from_floor
  }

  prove every slot in debate { not slot.is_last_word() }
  prove last_word.size == slots.last_words(turns)
  debate + last_word
}

// Which speeches and replies get time on this item.
fn Sitting.lineup(self) -> Lineup {
  shortest = @plan.rules.shortest_speech_seconds
  slots.fill_item(@ledger, @item, @queues[@item], shortest, @ledger.interpretation_funds())
}

// The same, for this item and each later one.
fn Sitting.listed(self) -> List<Lineup> {
  shortest = @plan.rules.shortest_speech_seconds
  slots.fill_agenda(@ledger, @item, @queues[@item..], shortest, @ledger.interpretation_funds())
}

fn Sitting.spare(self, listed: [Lineup]) -> Spare {
  proved require listed == @listed()

  Spare(@ledger, listed, for_replies: i128(@open_replies()) * @plan.longest_delay())
}

// This item's floor turns, in the order that they'll be called.
fn Sitting.floor_turns(self) -> List<Slot> {
  proved require @item < @queues.size

  claim @floor_turns_heard + result.size <= @plan.rules.floor.per_item
  claim every turn in result {
    floor.is_floor_turn_from(turn, @queues[@item], @plan.rules.floor.seconds)
  }

  claim every turn in result { @spare(@listed()).has_room(turn.bid.speaker, turn.seconds) }
  claim if @listed() returns lineups {
    @ledger.spent() + lineups.sum(lineup => slots.duration(lineup.slots)) + slots.duration(result)
      <= @plan.length_seconds
  }

  rules = @plan.rules.floor
  most = rules.per_item - @floor_turns_heard
  if most == 0 { return [] }

  listed = @listed()
  counts = List.filled_by(@overruns.size, group => @overruns[group] + @floor_seconds[group])
  floor.hand_out(listed[0].waiting, rules.seconds, most, @spare(listed), counts, @plan.seats())
}

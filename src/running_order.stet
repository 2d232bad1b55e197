// Works out who is to speak, and in what order, as the sitting now stands. Nothing here changes it.
part of sitting

// The speakers of this item and each later one, in the order that they'll be called. A Report has
// the same by name.
internal fn Sitting.running_order(self) -> List<Lineup> {
  claim result.size == @queues.size - @item
  claim every lineup in result {
    every slot in lineup.slots { slot.bid.speaker.is_in(@plan) }
  }

  // Those who may speak now are just those that it lists first.
  claim if result.size > 0
      and @current_lineup() returns current
      and @floor_turns() returns from_floor {
    is_permutation(result[0].slots, current.slots + from_floor)
  }

  // Nobody is listed after a last word.
  claim every lineup in result {
    every at, slot in lineup.slots {
      if slot.bid.last_word and slot.bid.purpose == :speech { at == lineup.slots.size - 1 }
    }
  }

  // It ends on time, and its speeches promise no group more than it has, in all or on this item.
  claim @ledger.spent() + result.sum(lineup => slots.duration(lineup.slots)) <= @plan.length_seconds
  claim every group, account in @ledger.accounts {
    result.sum(lineup => slots.promised_to(lineup.slots, group)) <= account.by_item.sum()
  }

  claim every group, account in @ledger.accounts {
    result.size == 0 or slots.promised_to(result[0].slots, group) <= account.by_item[@item]
  }

  var lineups = @remaining_lineups()
  if not @is_over() { lineups[0].add_floor_turns(@floor_turns()) }

  fresh = Rotation(@plan.seats())
  for ahead, edit lineup in lineups {
    rotation = if ahead == 0 { @rotation } else { fresh }
    lineup.slots = @speaking_order(lineup.slots, rotation)
  }

  lineups
}

// Which speeches and replies get time on this item.
fn Sitting.current_lineup(self) -> Lineup {
  shortest = @plan.rules.shortest_speech_seconds
  slots.fill_item(@ledger, @item, @queues[@item], shortest, @ledger.interpretation_funds())
}

// The same, for this item and each later one.
fn Sitting.remaining_lineups(self) -> List<Lineup> {
  shortest = @plan.rules.shortest_speech_seconds
  slots.fill_agenda(@ledger, @item, @queues[@item..], shortest, @ledger.interpretation_funds())
}

fn Sitting.spare(self) -> Spare {
  Spare(@ledger, @remaining_lineups(), @delays_of_open_replies())
}

// The most interpretation that the replies which can still be granted could need.
fn Sitting.delays_of_open_replies(self) -> i128 { i128(@open_replies()) * @plan.longest_delay() }

// This item's floor turns, in the order that they'll be called.
fn Sitting.floor_turns(self) -> List<Slot> {
  proved require @item < @queues.size

  claim @floor_turns_heard + result.size <= @plan.rules.floor.per_item
  claim every turn in result {
    floor.is_floor_turn_from(turn, @queues[@item], @plan.rules.floor.seconds)
  }

  claim every turn in result { @spare().has_room(turn.bid.speaker, turn.seconds) }
  claim if @remaining_lineups() returns lineups {
    @ledger.spent() + lineups.sum(lineup => slots.duration(lineup.slots)) + slots.duration(result)
      <= @plan.length_seconds
  }

  rules = @plan.rules.floor
  most = rules.per_item - @floor_turns_heard
  if most == 0 { return [] }

  // This is `@spare()`, without filling the agenda a second time.
  lineups = @remaining_lineups()
  spare = Spare(@ledger, lineups, @delays_of_open_replies())
  counts = List.filled_by(@overruns.size, group => @overruns[group] + @floor_seconds[group])
  floor.hand_out(lineups[0].waiting, rules.seconds, most, spare, counts, @plan.seats())
}

// Replies and floor turns stand outside the rotation, and don't use up a group's turn.
fn Sitting.speaking_order(self, turns: [Slot], rotation: Rotation) -> List<Slot> {
  claim is_permutation(result, turns)
  claim every at, slot in result {
    slot.is_last_word() == (at >= turns.size - slots.last_words(turns))
  }

  // If any turn but a last word is of the kind that's heard first, the list starts with one.
  spec first = if @plan.rules.replies.timing == :next { Purpose.reply } else { Purpose.speech }
  claim if turns.any(turn => turn.bid.purpose == first and not turn.is_last_word()) {
    result[0].bid.purpose == first
  }

  replies = turns.filter(slot => slot.bid.purpose == :reply)
  from_floor = turns.filter(slot => slot.bid.purpose == :floor)
  last_word = turns.filter(slot => slot.is_last_word())
  speeches = rotation.alternate(
    turns.filter(slot => slot.bid.purpose == :speech and not slot.is_last_word()),
    closer: last_word.first()?.bid.speaker.group,
  )

  prove every slot in speeches { slot.bid.purpose == :speech and not slot.is_last_word() }
  debate = match @plan.rules.replies.timing {
    :next => replies + speeches + from_floor
    :end_of_item => speeches + replies + from_floor
  }

  prove every slot in debate { not slot.is_last_word() }
  prove last_word.size == slots.last_words(turns)
  debate + last_word
}

// The turn that `spoke` records for `speaker`. `lineup` is the current one, which the caller needs
// too, and which is slow to work out twice.
fn Sitting.next_slot_of(self, speaker: Speaker, lineup: Lineup) -> Slot? {
  proved require @item < @queues.size
  proved require every slot in lineup.slots {
    slot.is_from(@queues[@item]) and slot.bid.purpose != :floor
  }

  claim if result is some(slot) { slot.bid.speaker == speaker and @is_asked_for(slot) }

  // It's one of their turns. If they have several kinds, it's the one that's heard first.
  spec turns = lineup.slots
  spec first = if @plan.rules.replies.timing == :next { Purpose.reply } else { Purpose.speech }
  claim if turns.all(turn => turn.bid.speaker != speaker) {
    result == @floor_turns().first_where(turn => turn.bid.speaker == speaker)
  } else if turns.all(turn => turn.bid.speaker != speaker or turn.is_last_word())
      and @floor_turns().first_where(turn => turn.bid.speaker == speaker) is some(from_floor) {
    result == from_floor
  } else {
    result is some(slot) and turns.has(slot)
  }

  claim if result is some(slot) and slot.bid.purpose == :floor {
    @floor_turns_heard < @plan.rules.floor.per_item and @spare().has_room(speaker, slot.seconds)
  }

  claim if result is some(slot) and slot.bid.purpose != first {
    every turn in turns {
      turn.bid.speaker != speaker or turn.bid.purpose != first or turn.is_last_word()
    }
  }

  // A last word is never used up while its speaker has another turn.
  claim if result is some(slot) and slot.is_last_word() {
    every turn in turns + @floor_turns() { turn.bid.speaker != speaker or turn.is_last_word() }
  }

  // Floor turns are slow to work out, and follow every turn but a last word.
  own = lineup.slots.filter(slot => slot.bid.speaker == speaker)
  if own.all(slot => slot.is_last_word())
      and @floor_turns().first_where(slot => slot.bid.speaker == speaker) is some(turn) {
    return turn
  }

  try @speaking_order(own, @rotation).first()
}

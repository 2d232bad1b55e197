// Works out who is to speak, and in what order, as the sitting now stands. Nothing here changes it.
part of sitting

// The speakers of this item and each later one, in the order that they'll be called. A Report has
// the same by name.
internal fn Sitting.running_order(self) -> List<CallSheet> {
  claim result.size == @queues.size - @item
  claim every sheet in result {
    every call in sheet.calls { call.speaker().is_in(@plan) }
  }

  // Those who may speak now are just those that it lists first.
  claim if result.size > 0
      and @current_lineup() returns current
      and @floor_turns() returns from_floor {
    is_permutation(result[0].calls, calls.calls_for(current.slots, from_floor))
  }

  claim every sheet in result { sheet.has_nobody_after_last_word() }

  // It ends on time, and its speeches promise no group more than it has, in all or on this item.
  claim @ledger.spent() + result.sum(sheet => calls.duration(sheet.calls)) <= @plan.length_seconds
  claim every group, account in @ledger.accounts {
    result.sum(sheet => calls.promised_to(sheet.calls, group)) <= account.by_item.sum()
  }

  claim every group, account in @ledger.accounts {
    result.size == 0 or calls.promised_to(result[0].calls, group) <= account.by_item[@item]
  }

  timing = @plan.rules.replies.timing
  fresh = Rotation(@plan.seats())
  var sheets = List<CallSheet>()
  lineups = @remaining_lineups()
  spec all = lineups
  spec from_floor = if @is_over() { [] } else { @floor_turns() }
  for ahead, lineup in take lineups {
    invariant every sheet in sheets {
      every call in sheet.calls { call.speaker().is_in(@plan) }
    }

    invariant if ahead > 0 {
      is_permutation(sheets[0].calls, calls.calls_for(all[0].slots, from_floor))
    }

    invariant sheets.sum(sheet => calls.duration(sheet.calls))
      == all[..ahead].sum(done => slots.duration(done.slots))
        + (if ahead > 0 { floor.duration(from_floor) } else { 0 })
    invariant every group: Int {
      sheets.sum(sheet => calls.promised_to(sheet.calls, group))
          == all[..ahead].sum(done => slots.promised_to(done.slots, group))
        and (ahead == 0
          or calls.promised_to(sheets[0].calls, group) == slots.promised_to(all[0].slots, group))
    }

    sheets.push(
      if ahead == 0 {
        CallSheet(lineup, @hands, @floor_turns(), timing, @rotation)
      } else {
        CallSheet(lineup, [], [], timing, fresh)
      }
    )
  }

  sheets
}

// Which speeches and replies get time on this item.
fn Sitting.current_lineup(self) -> Lineup {
  shortest = @plan.rules.shortest_speech_seconds
  slots.fill_item(@ledger, @item, @queues[@item], shortest, @ledger.interpretation_funds())
}

// The same, for this item and each later one.
fn Sitting.remaining_lineups(self) -> List<Lineup> {
  shortest = @plan.rules.shortest_speech_seconds
  slots.fill_agenda(@ledger, @item, @queues[@item..], shortest, @ledger.interpretation_funds())
}

fn Sitting.spare(self) -> Spare {
  Spare(@ledger, @remaining_lineups(), @delays_of_open_replies())
}

// The most interpretation that the replies which can still be granted could need.
fn Sitting.delays_of_open_replies(self) -> i128 { i128(@open_replies()) * @plan.longest_delay() }

// This item's floor turns, in the order that they'll be called.
fn Sitting.floor_turns(self) -> List<FloorTurn> {
  proved require @item < @queues.size

  claim @floor_turns_heard + result.size <= @plan.rules.floor.per_item
  claim every turn in result {
    turn.is_from(@queues[@item], @hands, @plan.rules.floor.seconds)
  }

  claim every turn in result { @spare().has_room(turn.speaker, turn.seconds) }
  claim if @remaining_lineups() returns lineups {
    @ledger.spent() + lineups.sum(lineup => slots.duration(lineup.slots)) + floor.duration(result)
      <= @plan.length_seconds
  }

  rules = @plan.rules.floor
  most = rules.per_item - @floor_turns_heard
  if most == 0 { return [] }

  // This is `@spare()`, without filling the agenda a second time.
  lineups = @remaining_lineups()
  spare = Spare(@ledger, lineups, @delays_of_open_replies())
  counts = List.filled_by(@overruns.size, group => @overruns[group] + @floor_seconds[group])
  wanted = floor.candidates(lineups[0].waiting, @hands, rules.seconds)
  floor.hand_out(wanted, most, spare, counts, @plan.seats())
}

// The turn that `spoke` records for `speaker`. `lineup` is the current one, which the caller needs
// too, and which is slow to work out twice.
fn Sitting.next_call_of(self, speaker: Speaker, lineup: Lineup) -> Call? {
  proved require @item < @queues.size
  proved require every slot in lineup.slots { slot.is_from(@queues[@item]) }

  claim if result is some(call) { call.speaker() == speaker and @is_asked_for(call) }

  // It's one of their turns. If they have several kinds, it's the one that's heard first.
  spec listed = lineup.slots
  spec first = calls.heard_first(@plan.rules.replies.timing)
  claim if listed.all(slot => slot.bid.speaker != speaker or slot.bid.kind == :last_word)
      and @floor_turns().first_where(turn => turn.speaker == speaker) is some(from_floor) {
    result == Call.floor(from_floor)
  } else if listed.all(slot => slot.bid.speaker != speaker) {
    result is none
  } else {
    result is some(:listed(slot)) and listed.has(slot)
  }

  claim if result is some(:floor(turn)) {
    @floor_turns_heard < @plan.rules.floor.per_item and @spare().has_room(speaker, turn.seconds)
  }

  claim if result is some(call) and call.purpose() != first {
    every slot in listed {
      slot.bid.speaker != speaker
        or calls.purpose_of(slot.bid) != first
        or slot.bid.kind == :last_word
    }
  }

  // A last word is never used up while its speaker has another turn.
  claim if result is some(call) and call.is_last_word() {
    every other in calls.calls_for(listed, @floor_turns()) {
      other.speaker() != speaker or other.is_last_word()
    }
  }

  // Floor turns are slow to work out, and follow every turn but a last word.
  own = lineup.slots.filter(slot => slot.bid.speaker == speaker)
  if own.all(slot => slot.bid.kind == :last_word)
      and @floor_turns().first_where(turn => turn.speaker == speaker) is some(turn) {
    return Call.floor(turn)
  }

  try calls.in_speaking_order(own, [], @plan.rules.replies.timing, @rotation).first()
}

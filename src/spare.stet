// Finds the time that no listed speech or reply needs, and says whose of it pays for a floor turn.
import ./ledger { Bill, Ledger }
import ./roster { Speaker }
import ./shares { Seconds }
import ./slots { Lineup }

// `unused` is how much of the house's spare time is unused time. The rest is in the reserve for
// interpretation, so it can only pay for delays.
pub type Spare {
  pub readonly by_group: List<Int>,
  pub readonly house: Seconds,
  pub readonly unused: Seconds,
}
  claim @unused <= @house and every seconds in @by_group { seconds >= 0 }

pub spec fn Spare.total(self) -> Int { @by_group.sum() + @house }

// Says that this is the spare time that `lineups` leave in `ledger`.
pub spec fn Spare.is_left_by(self, ledger: Ledger, lineups: [Lineup], for_replies: Int) -> Bool {
  held = lineups.sum(lineup => slots.delays(lineup.slots)) + for_replies
  @house == max(ledger.interpretation.left + ledger.unused - held, 0)
    and @unused == min(ledger.unused, @house)
    and @by_group.size == ledger.accounts.size
    and every group, account in ledger.accounts {
      @by_group[group]
        == account.by_item.sum() - lineups.sum(lineup => slots.promised_to(lineup.slots, group))
    }
}

// `lineups` are those of all the remaining items. The house also holds back `for_replies`, for
// interpreting the replies that can still be granted.
pub fn Spare.new(ledger: Ledger, lineups: [Lineup], for_replies: i128) -> Spare {
  proved require for_replies >= 0
  proved require every group, account in ledger.accounts {
    lineups.sum(lineup => slots.promised_to(lineup.slots, group)) <= account.by_item.sum()
  }

  claim result.is_left_by(ledger, lineups, for_replies)
  claim result.by_group.sum() + lineups.sum(lineup => slots.duration(lineup.slots))
    == ledger.accounts.sum(account => account.by_item.sum())
      + lineups.sum(lineup => slots.reply_seconds(lineup.slots))
      + lineups.sum(lineup => slots.delays(lineup.slots))

  var by_group = ledger.accounts.map(account => account.left()), delays = 0
  for ahead, lineup in lineups {
    invariant by_group.size == ledger.accounts.size
    invariant delays == lineups[..ahead].sum(done => slots.delays(done.slots))
    invariant every group, account in ledger.accounts {
      by_group[group]
        == account.by_item.sum()
          - lineups[..ahead].sum(done => slots.promised_to(done.slots, group))
    }

    invariant by_group.sum() + lineups[..ahead].sum(done => slots.duration(done.slots))
      == ledger.accounts.sum(account => account.by_item.sum())
        + lineups[..ahead].sum(done => slots.reply_seconds(done.slots))
        + delays

    spec had = by_group
    spec earlier = delays
    for at, slot in lineup.slots {
      invariant by_group.size == had.size
      invariant delays == earlier + slots.delays(lineup.slots[..at])
      invariant every group, seconds in had {
        by_group[group] == seconds - slots.promised_to(lineup.slots[..at], group)
      }

      invariant by_group.sum() + slots.duration(lineup.slots[..at])
        == had.sum() + slots.reply_seconds(lineup.slots[..at]) + delays - earlier

      if slot.bid.is_request() { by_group[slot.bid.speaker.group] -= slot.seconds }
      delays += slot.bid.speaker.delay
    }
  }

  house = Seconds(max(i128(ledger.interpretation_funds()) - delays - for_replies, 0))
  Spare { by_group, house, unused: min(ledger.unused, house) }
}

// Says that the house and the other groups have the delay, and that `seconds` are left after it.
pub spec fn Spare.has_room(self, speaker: Speaker, seconds: Int) -> Bool {
  house_keeps = max(@house - speaker.delay, 0)
  levied = max(speaker.delay - @house, 0)
  speaker.group < @by_group.size
    and levied <= @by_group.sum() - @by_group[speaker.group]
    and seconds <= @by_group.sum() - levied + min(@unused, house_keeps)
}

// Says that nobody has more than they had in `earlier`.
pub spec fn Spare.is_within(self, earlier: Spare) -> Bool {
  @house <= earlier.house
    and @unused <= earlier.unused
    and @by_group.size == earlier.by_group.size
    and every group, seconds in @by_group { seconds <= earlier.by_group[group] }
}

// What can be paid for after other floor turns can be paid for before them too.
pub proof fn had_room(spare: Spare, earlier: Spare, speaker: Speaker, seconds: Int) {
  require spare.is_within(earlier) and spare.has_room(speaker, seconds)

  claim earlier.has_room(speaker, seconds)
}

// Says that `bill` is for just the delay and `seconds`, and asks for nothing but spare time. The
// speaker's group pays what it can of the seconds, whatever the delay is.
pub spec fn Spare.is_billed(self, bill: Bill, speaker: Speaker, seconds: Int) -> Bool {
  own = min(seconds, @by_group[speaker.group])
  bill.by_group.size == @by_group.size
    and bill.by_group[speaker.group] == own
    and bill.house_delay == min(speaker.delay, @house)
    and bill.unused == min(seconds - own, min(@unused, @house - bill.house_delay))
    and bill.house_delay + bill.unused + bill.by_group.sum() == speaker.delay + seconds
    and every group, part in bill.by_group { 0 <= part <= @by_group[group] }
}

// Says whether both the delay and `seconds` of speech can be paid for in full.
pub fn Spare.can_pay(self, speaker: Speaker, seconds: Seconds) -> Bool {
  claim result == @has_room(speaker, seconds)

  own = @by_group[speaker.group]
  from_house = min(speaker.delay, @house)
  others_keep = @by_group.sum() - own - (speaker.delay - from_house)
  others_keep >= 0 and seconds <= own + min(@unused, @house - from_house) + others_keep
}

// Takes a floor turn out of the spare time. The house pays the delay, and the speaker's group and
// then unused time pay the seconds. The other groups make up what's missing of each.
pub fn Spare.pay(edit self, speaker: Speaker, seconds: Seconds) -> Bill {
  proved require @has_room(speaker, seconds)

  claim (old self).is_billed(result, speaker, seconds)
  claim @is_within(old self) and @total() == (old self).total() - speaker.delay - seconds

  had = copy @by_group
  house_delay = min(speaker.delay, @house)
  levy_others(edit @by_group, speaker.group, speaker.delay - house_delay)

  own = min(seconds, @by_group[speaker.group])
  unused = min(seconds - own, min(@unused, @house - house_delay))
  @by_group[speaker.group] -= own
  levy_others(edit @by_group, speaker.group, seconds - own - unused)

  @house -= house_delay + unused
  @unused = min(@unused - unused, @house)
  by_group = List.filled_by(had.size, group => had[group] - @by_group[group])
  Bill { house_delay, unused, by_group }
}

// Takes `owed` from the groups other than `exempt`, in proportion to what they have.
fn levy_others(edit by_group: List<Int>, exempt: Size, owed: Seconds) {
  proved require exempt < by_group.size and by_group.all(seconds => seconds >= 0)
  proved require owed <= by_group.sum() - by_group[exempt]

  claim by_group.size == (old by_group).size and by_group.sum() == (old by_group).sum() - owed
  claim by_group[exempt] == (old by_group)[exempt]
  claim every group, seconds in by_group { 0 <= seconds <= (old by_group)[group] }

  if owed == 0 { return }

  var weights = copy by_group
  weights[exempt] = 0
  for group, part in shares.split(owed, weights) { by_group[group] -= part }
}

// Speeches stay covered if each group pays from its last item backwards, and keeps enough in all.
pub proof fn stays_covered(lineups: [Lineup], before: Ledger, after: Ledger, first_item: Int) {
  require slots.is_covered(lineups, before, first_item)
  require every account in before.accounts {
    every closed in 0..first_item { account.by_item[closed] == 0 }
  }

  require after.accounts.size == before.accounts.size and after.replies == before.replies
  require lineups.sum(lineup => slots.delays(lineup.slots))
    <= after.interpretation.left + after.unused
  require every group, account in after.accounts {
    ledger.is_drawn_backwards(before.accounts[group].by_item, account.by_item)
      and lineups.sum(lineup => slots.promised_to(lineup.slots, group)) <= account.by_item.sum()
  }

  claim slots.is_covered(lineups, after, first_item)

  prove every group in 0..after.accounts.size, count in 0..=lineups.size {
    lineups[..count].sum(lineup => slots.promised_to(lineup.slots, group))
      <= after.accounts[group].by_item[first_item..first_item + count].sum()
  } by {
    ledger.early_items_pay_last(
      before.accounts[group].by_item,
      after.accounts[group].by_item,
      first_item,
      first_item + count,
    )
  }
}

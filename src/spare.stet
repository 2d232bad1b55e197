// Finds the time that no listed speech or reply needs, and says whose of it pays for a floor turn.
import ./ledger { Bill, Ledger }
import ./roster { Speaker }
import ./shares { Seconds }
import ./slots { Lineup }

// `unused` is how much of the house's spare time is unused time. The rest is in the reserve for
// interpretation, so it can only pay for delays.
pub type Spare {
  pub readonly by_group: List<Int>,
  pub readonly house: Seconds,
  pub readonly unused: Seconds,
}

// `lineups` are those of all the remaining items. The house also holds back `for_replies`, for
// interpreting the replies that can still be granted.
pub fn Spare.new(ledger: Ledger, lineups: [Lineup], for_replies: i128) -> Spare {
  var by_group = ledger.accounts.map(account => account.left()), delays = 0
  for lineup in lineups {
    for slot in lineup.slots {
      if slot.bid.purpose == :speech { by_group[slot.bid.speaker.group] -= slot.seconds }
      delays += slot.bid.speaker.delay
    }
  }

  house = Seconds(max(i128(ledger.interpretation_funds()) - delays - for_replies, 0))
  Spare { by_group, house, unused: min(ledger.unused, house) }
}

// Says whether both the delay and `seconds` of speech can be paid for in full.
pub fn Spare.can_pay(self, speaker: Speaker, seconds: Seconds) -> Bool {
  own = @by_group[speaker.group]
  from_house = min(speaker.delay, @house)
  others_keep = @by_group.sum() - own - (speaker.delay - from_house)
  others_keep >= 0 and seconds <= own + min(@unused, @house - from_house) + others_keep
}

// Takes a floor turn out of the spare time. The house pays the delay, and the speaker's group and
// then unused time pay the seconds. The other groups make up what's missing of each.
pub fn Spare.pay(edit self, speaker: Speaker, seconds: Seconds) -> Bill {
  require @can_pay(speaker, seconds)

  had = copy @by_group
  house_delay = min(speaker.delay, @house)
  levy_others(edit @by_group, speaker.group, speaker.delay - house_delay)

  own = min(seconds, @by_group[speaker.group])
  unused = min(seconds - own, min(@unused, @house - house_delay))
  @by_group[speaker.group] -= own
  levy_others(edit @by_group, speaker.group, seconds - own - unused)

  @house -= house_delay + unused
  @unused = min(@unused - unused, @house)
  by_group = List.filled_by(had.size, group => had[group] - @by_group[group])
  Bill { house_delay, unused, by_group }
}

// Takes `owed` from the groups other than `exempt`, in proportion to what they have.
fn levy_others(edit by_group: List<Int>, exempt: Size, owed: Seconds) {
  if owed == 0 { return }

  var weights = copy by_group
  weights[exempt] = 0
  for group, part in shares.split(owed, weights) { by_group[group] -= part }
}

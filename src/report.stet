// The running order and everyone's remaining time, by name. All times are in seconds.
import json { Json }
import ./ledger { Reserve }
import ./roster { Purpose }
import ./sitting { Sitting }
import ./slots { Lack, Lineup }

pub data Report {
  length: Int,
  allotted: Int,  // This, `reserved` and `unused` add up to `length`.
  reserved: Int,
  unused: Int,
  elapsed: Int,
  groups: List<GroupTime>,
  interpretation: ReservedTime,
  replies: ReservedTime,
  running_order: List<Debate>,
}

pub data GroupTime {
  name: Text,
  spent: Int,
  remaining: Int,     // This is for the whole of the rest of the sitting.
  on_this_item: Int,  // This part of it can be yielded now.
}

pub data ReservedTime { spent: Int, remaining: Int }

// An agenda item's speakers in order, and the requests that have no time.
pub data Debate { title: Text, turns: List<Turn>, waiting: List<Waiting> }

pub data Turn {
  starts_at: Int,  // This counts from the opening of the sitting.
  speaker: Text,
  group: Text,
  purpose: Purpose,
  seconds: Int,
  interpretation: Int,  // This follows the speech.
}

pub data Waiting { speaker: Text, group: Text, purpose: Purpose, seconds: Int, lacks: Lack }

pub Report is Json

// Each group's own time stands beside its name.
spec fn shows_groups(times: [GroupTime], sitting: Sitting) -> Bool {
  times.size == sitting.plan.groups.size and every group, time in times {
    account = sitting.ledger.accounts[group]
    time.name == sitting.plan.groups[group].name
      and time.spent == account.spent
      and time.remaining == account.by_item.sum()
      and time.on_this_item
        == if sitting.item < sitting.plan.agenda.size { account.by_item[sitting.item] } else { 0 }
  }
}

spec fn shows_reserve(time: ReservedTime, reserve: Reserve) -> Bool {
  time.spent == reserve.spent and time.remaining == reserve.left
}

pub fn Report.new(sitting: Sitting) -> Report {
  claim result.length == sitting.plan.length_seconds
  claim result.allotted + result.reserved + result.unused == result.length
  claim result.allotted >= 0 and result.reserved >= 0 and result.unused >= 0
  claim result.groups.sum(group => group.spent + group.remaining) == result.allotted
  claim shows_groups(result.groups, sitting)
  claim result.unused == sitting.ledger.unused
  claim shows_reserve(result.interpretation, sitting.ledger.interpretation)
  claim shows_reserve(result.replies, sitting.ledger.replies)
  claim result.elapsed
    == result.groups.sum(group => group.spent) + result.interpretation.spent + result.replies.spent

  ledger = sitting.ledger
  var clock = ledger.elapsed(), running_order = List<Debate>()
  for ahead, lineup in sitting.running_order() {
    running_order.push(debate(sitting, sitting.item + ahead, lineup, edit clock))
  }

  Report {
    length: ledger.length,
    allotted: ledger.allotted(),
    reserved: ledger.reserved(),
    unused: ledger.unused,
    elapsed: ledger.elapsed(),
    groups: group_times(sitting),
    interpretation: reserved_time(ledger.interpretation),
    replies: reserved_time(ledger.replies),
    running_order,
  }
}

fn group_times(sitting: Sitting) -> List<GroupTime> {
  claim shows_groups(result, sitting)
  claim result.sum(time => time.spent) == sitting.ledger.accounts.sum(account => account.spent)
  claim result.sum(time => time.spent + time.remaining)
    == sitting.ledger.accounts.sum(account => account.spent + account.by_item.sum())

  var times = List<GroupTime>()
  for group, account in sitting.ledger.accounts {
    name = sitting.plan.groups[group].name
    on_this_item = if sitting.is_over() { 0 } else { account.by_item[sitting.item] }
    times.push(GroupTime { name, spent: account.spent, remaining: account.left(), on_this_item })
  }

  times
}

fn reserved_time(reserve: Reserve) -> ReservedTime {
  ReservedTime { spent: reserve.spent, remaining: reserve.left }
}

fn debate(sitting: Sitting, item: Size, lineup: Lineup, edit clock: Int) -> Debate {
  var turns = List<Turn>()
  for slot in lineup.slots {
    member = sitting.plan.members[slot.bid.speaker.member]
    turns.push(Turn {
      starts_at: clock,
      speaker: member.name,
      group: member.group,
      purpose: slot.bid.purpose,
      seconds: slot.seconds,
      interpretation: slot.bid.speaker.delay,
    })

    clock += slot.seconds + slot.bid.speaker.delay
  }

  waiting = lineup.waiting.map(wait => {
    member = sitting.plan.members[wait.bid.speaker.member]
    Waiting {
      speaker: member.name,
      group: member.group,
      purpose: wait.bid.purpose,
      seconds: wait.bid.seconds,
      lacks: wait.lack,
    }
  })

  Debate { title: sitting.plan.agenda[item].title, turns, waiting }
}

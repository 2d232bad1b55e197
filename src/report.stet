// The running order and everyone's remaining time, by name. All times are in seconds.
import json { Json }
import ./calls { CallSheet, Purpose }
import ./ledger { Reserve }
import ./plan { Plan }
import ./roster { Speaker }
import ./sitting { Sitting }
import ./slots { Lack }

pub data Report {
  length: Int,
  allotted: Int,  // This, `reserved` and `unused` add up to `length`.
  reserved: Int,
  unused: Int,
  elapsed: Int,
  groups: List<GroupTime>,
  interpretation: ReservedTime,
  replies: ReservedTime,
  running_order: List<Debate>,
}

pub data GroupTime {
  name: Text,
  spent: Int,
  remaining: Int,     // This is for the whole of the rest of the sitting.
  on_this_item: Int,  // This part of it can be yielded now.
}

pub data ReservedTime { spent: Int, remaining: Int }

// An agenda item's speakers in order, and the requests that have no time.
pub data Debate { title: Text, turns: List<Turn>, waiting: List<Waiting> }

pub data Turn {
  starts_at: Int,  // This counts from the opening of the sitting.
  speaker: Text,
  group: Text,
  purpose: Purpose,
  seconds: Int,
  interpretation: Int,  // This follows the speech.
}

pub data Waiting { speaker: Text, group: Text, purpose: Purpose, seconds: Int, lacks: Lack }

pub Report is Json

// Each group's own time stands beside its name.
spec fn shows_groups(times: [GroupTime], sitting: Sitting) -> Bool {
  times.size == sitting.plan.groups.size and every group, time in times {
    account = sitting.ledger.accounts[group]
    time.name == sitting.plan.groups[group].name
      and time.spent == account.spent
      and time.remaining == account.by_item.sum()
      and time.on_this_item
        == if sitting.item < sitting.plan.agenda.size { account.by_item[sitting.item] } else { 0 }
  }
}

spec fn shows_reserve(time: ReservedTime, reserve: Reserve) -> Bool {
  time.spent == reserve.spent and time.remaining == reserve.left
}

spec fn promised_to(turns: [Turn], group: Str) -> Int {
  turns.sum(turn => if turn.purpose == :speech and turn.group == group { turn.seconds } else { 0 })
}

spec fn duration(turns: [Turn]) -> Int { turns.sum(turn => turn.seconds + turn.interpretation) }

// Each turn starts as the one before it ends.
spec fn runs_from(start: Int, turns: [Turn]) -> Bool {
  every at, turn in turns { turn.starts_at == start + duration(turns[..at]) }
}

pub fn Report.new(sitting: Sitting) -> Report {
  claim result.length == sitting.plan.length_seconds
  claim result.allotted + result.reserved + result.unused == result.length
  claim result.allotted >= 0 and result.reserved >= 0 and result.unused >= 0
  claim result.groups.sum(group => group.spent + group.remaining) == result.allotted
  claim shows_groups(result.groups, sitting)
  claim result.unused == sitting.ledger.unused
  claim shows_reserve(result.interpretation, sitting.ledger.interpretation)
  claim shows_reserve(result.replies, sitting.ledger.replies)
  claim result.elapsed
    == result.groups.sum(group => group.spent) + result.interpretation.spent + result.replies.spent

  // The running order can be kept.
  claim every at, debate in result.running_order {
    runs_from(
      result.elapsed + result.running_order[..at].sum(earlier => duration(earlier.turns)),
      debate.turns,
    )
  }

  claim result.elapsed + result.running_order.sum(debate => duration(debate.turns)) <= result.length
  claim every group in result.groups {
    result.running_order.sum(debate => promised_to(debate.turns, group.name)) <= group.remaining
  }

  claim every group in result.groups {
    result.running_order.size == 0
      or promised_to(result.running_order[0].turns, group.name) <= group.on_this_item
  }

  ledger = sitting.ledger
  Report {
    length: ledger.length,
    allotted: ledger.allotted(),
    reserved: ledger.reserved(),
    unused: ledger.unused,
    elapsed: ledger.elapsed(),
    groups: group_times(sitting),
    interpretation: reserved_time(ledger.interpretation),
    replies: reserved_time(ledger.replies),
    running_order: debates(sitting),
  }
}

fn group_times(sitting: Sitting) -> List<GroupTime> {
  claim shows_groups(result, sitting)
  claim result.sum(time => time.spent) == sitting.ledger.accounts.sum(account => account.spent)
  claim result.sum(time => time.spent + time.remaining)
    == sitting.ledger.accounts.sum(account => account.spent + account.by_item.sum())

  var times = List<GroupTime>()
  for group, account in sitting.ledger.accounts {
    name = sitting.plan.groups[group].name
    on_this_item = if sitting.is_over() { 0 } else { account.by_item[sitting.item] }
    times.push(GroupTime { name, spent: account.spent, remaining: account.left(), on_this_item })
  }

  times
}

fn reserved_time(reserve: Reserve) -> ReservedTime {
  ReservedTime { spent: reserve.spent, remaining: reserve.left }
}

fn debates(sitting: Sitting) -> List<Debate> {
  spec start = sitting.ledger.spent()

  claim result.size == sitting.plan.agenda.size - sitting.item
  claim every at, debate in result {
    runs_from(start + result[..at].sum(earlier => duration(earlier.turns)), debate.turns)
  }

  claim start + result.sum(debate => duration(debate.turns)) <= sitting.plan.length_seconds
  claim every group, account in sitting.ledger.accounts {
    name = sitting.plan.groups[group].name
    result.sum(debate => promised_to(debate.turns, name)) <= account.by_item.sum()
      and (result.size == 0 or promised_to(result[0].turns, name) <= account.by_item[sitting.item])
  }

  sheets = sitting.running_order()
  var clock = sitting.ledger.elapsed(), listed = List<Debate>()
  for ahead, sheet in sheets {
    invariant listed.size == ahead
    invariant clock == start + listed.sum(debate => duration(debate.turns))
    invariant clock == start + sheets[..ahead].sum(done => calls.duration(done.calls))
    invariant every at, group in sitting.plan.groups {
      listed.sum(debate => promised_to(debate.turns, group.name))
          == sheets[..ahead].sum(done => calls.promised_to(done.calls, at))
        and (ahead == 0
          or promised_to(listed[0].turns, group.name) == calls.promised_to(sheets[0].calls, at))
    }

    listed.push(debate(sitting, sitting.item + ahead, sheet, edit clock))
  }

  listed
}

fn debate(sitting: Sitting, item: Size, sheet: CallSheet, edit clock: Int) -> Debate {
  proved require every call in sheet.calls { call.speaker().is_in(sitting.plan) }

  claim runs_from(old clock, result.turns)
  claim clock == old clock + duration(result.turns)
  claim duration(result.turns) == calls.duration(sheet.calls)
  claim every at, group in sitting.plan.groups {
    promised_to(result.turns, group.name) == calls.promised_to(sheet.calls, at)
  }

  var turns = List<Turn>()
  for done, call in sheet.calls {
    invariant every at, group in sitting.plan.groups {
      promised_to(turns, group.name) == calls.promised_to(sheet.calls[..done], at)
    }

    member = sitting.plan.members[call.speaker().member]
    turns.push(Turn {
      starts_at: clock,
      speaker: member.name,
      group: member.group,
      purpose: call.purpose(),
      seconds: call.seconds(),
      interpretation: call.speaker().delay,
    })

    clock += call.seconds() + call.speaker().delay
  }

  Debate {
    title: sitting.plan.agenda[item].title,
    turns,
    waiting: those_waiting(sitting.plan, sheet),
  }
}

fn those_waiting(plan: Plan, sheet: CallSheet) -> List<Waiting> {
  bids = sheet.waiting.map(
    wait => name_waiting(
      plan,
      wait.bid.speaker,
      calls.purpose_of(wait.bid),
      wait.bid.seconds,
      wait.lack,
    )
  )

  bids + sheet.waiting_hands.map(
    speaker => name_waiting(plan, speaker, :floor, plan.rules.floor.seconds, :floor_turn)
  )
}

fn name_waiting(
  plan: Plan,
  speaker: Speaker,
  purpose: Purpose,
  seconds: Int,
  lacks: Lack,
) -> Waiting {
  member = plan.members[speaker.member]
  Waiting { speaker: member.name, group: member.group, purpose, seconds, lacks }
}

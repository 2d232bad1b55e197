// Plays generated sittings, and holds each report against the rules, as a user would read them.
import ./events { Event }
import ./generated { Crowd, Setup, Short, Step }
import ./plan { Count, Floor, Plan, Positive, Replies }
import ./report { Report, Turn }
import ./samples { raised_hand, spoke, yielded }
import ./sitting { Sitting }

// A sitting at some point, and the event that led to it. At the opening, there's none.
data Stage { sitting: Sitting, event: Event? = none }

// Returns the sitting at its opening, and after each step that's accepted. With `long_speech`, each
// step that overruns lasts just that long.
fn play(plan: Plan, steps: [Step], long_speech: Positive? = none) -> List<Stage> {
  var sitting = Sitting(plan)
  var stages: List<Stage> = [Stage { sitting }]
  for step in steps {
    event = step.event(plan, Report(sitting), long_speech) else continue
    sitting.apply(event) catch _ { continue }  // model.tests checks which steps are refused.
    stages.push(Stage { sitting, event })
  }

  stages
}

fn speech_seconds(turns: [Turn], group: Str) -> Int {
  turns.filter(turn => turn.group == group and turn.purpose == :speech).sum(turn => turn.seconds)
}

test "the running order ends on time, and promises nobody more than they have" (
  setup: Setup,
  steps: List<Step>,
) {
  for stage in play(setup.plan(), steps) {
    report = Report(stage.sitting)
    turns = report.running_order.flat_map(debate => debate.turns)
    var clock = report.elapsed
    for turn in turns {
      expect turn.starts_at == clock
      clock += turn.seconds + turn.interpretation
    }

    expect clock <= report.length
    for group in report.groups { expect speech_seconds(turns, group.name) <= group.remaining }
  }
}

test "if everyone keeps to time, an item runs just as it was listed" (
  setup: Setup,
  steps: List<Step>,
) {
  for stage in play(setup.plan(), steps) {
    debate = Report(stage.sitting).running_order.first() else continue
    var kept = copy stage.sitting
    for at, turn in debate.turns {
      kept.apply(spoke(turn.speaker, turn.seconds))
      expect Report(kept).running_order[0].turns == debate.turns[at + 1..]
    }
  }
}

test "nobody waits for time that their group has" (setup: Setup, steps: List<Step>) {
  for stage in play(setup.plan(), steps) {
    report = Report(stage.sitting)
    debate = report.running_order.first() else continue
    for group in report.groups {
      spare = group.on_this_item - speech_seconds(debate.turns, group.name)
      for waiting in debate.waiting {
        if waiting.group == group.name
            and waiting.purpose == :speech
            and waiting.lacks == :speaking_time {
          expect spare < min(waiting.seconds, setup.shortest)
        }
      }
    }
  }
}

test "at the opening, each request either has a turn or waits" (setup: Setup) {
  plan = setup.plan()
  for debate in Report(Sitting(plan)).running_order {
    listed = debate.turns.map(turn => turn.speaker) + debate.waiting.map(waiting => waiting.speaker)
    asked = plan.requests.filter(each => each.item == debate.title).map(each => Text(each.speaker))
    expect listed.sorted() == asked.sorted()
  }
}

// An item's turns, whenever they start and in whatever order.
fn lengths(turns: [Turn]) -> List<Text> {
  turns.map(turn => "{turn.speaker} {turn.purpose.name} {turn.seconds}").sorted()
}

test "marking a last word changes nothing at the opening but the order" (setup: Setup) {
  var plan = setup.plan()
  marked = Report(Sitting(plan))
  for edit asked in plan.requests { asked.last_word = false }
  plain = Report(Sitting(plan))

  expect Report { ..marked, running_order: [] } == Report { ..plain, running_order: [] }
  for item, debate in marked.running_order {
    expect lengths(debate.turns) == lengths(plain.running_order[item].turns)
    expect debate.waiting == plain.running_order[item].waiting
  }
}

test "a reserve that the library sized is enough for the opening list, or is all it can be" (
  setup: Setup,
) {
  plan = Setup { ..setup, reserve: none }.plan()
  report = Report(Sitting(plan))
  for waiting in report.running_order.flat_map(debate => debate.waiting) {
    if waiting.lacks == :interpretation_time {
      expect report.allotted == plan.rules.base_seconds * plan.groups.size * plan.agenda.size
    }
  }
}

// Counts the speeches that follow one from the same group.
fn repeats(groups: [Text]) -> Int {
  var count = 0
  for at in 1..groups.size {
    if groups[at] == groups[at - 1] { count += 1 }
  }

  count
}

// No order can do better than this, since a group needs another group's speech between each two of
// its own. `just_heard` is the group that gave the latest speech, if any has. A last word
// has to stay at the end of `groups`, so it can't come between two speeches.
fn unavoidable_repeats(just_heard: [Text], groups: [Text], has_last_word: Bool) -> Int {
  movable = if has_last_word { groups[..groups.size - 1] } else { groups }
  forced = groups.map(group => {
    gaps = (just_heard + groups).count(other => other == group) - 1
    max(gaps - movable.count(other => other != group), 0)
  })

  forced.max() else 0
}

test "whatever has happened, no other order has fewer speeches in a row from one group" (
  setup: Setup,
  steps: List<Step>,
) {
  stages = play(setup.plan(), steps)
  var just_heard = List<Text>()
  for at, stage in stages {
    if stage.event == :closed { just_heard.clear() }
    if stage.event is some(:spoke(speech)) {
      turns = Report(stages[at - 1].sitting).running_order[0].turns
      turn = turns.first_where(turn => turn.speaker == speech.speaker)
        else panic("only someone with a turn can speak")
      if turn.purpose == :speech { just_heard = [turn.group] }
    }

    sheets = stage.sitting.running_order()
    for ahead, debate in Report(stage.sitting).running_order {
      has_last_word =
        sheets[ahead].calls.any(call => call is :listed(slot) and slot.bid.kind == :last_word)
      before = if ahead == 0 { copy just_heard } else { List<Text>() }
      groups = debate.turns.filter(turn => turn.purpose == :speech).map(turn => turn.group)
      expect repeats(before + groups) == unavoidable_repeats(before, groups, has_last_word)
    }
  }
}

// Works out who pays for a speech from the report before it, with none of the library's code.
fn expect_paid_in_order(before: Report, after: Report, turn: Turn, seconds: Int) {
  expect after.elapsed == before.elapsed + seconds + turn.interpretation
  as_reply = if turn.purpose == :reply { min(seconds, turn.seconds) } else { 0 }
  expect after.replies.spent == before.replies.spent + as_reply

  own = before.groups.find_where(group => group.name == turn.group) else panic("it's listed")
  had = before.groups[own].remaining
  expect after.groups[own].remaining == max(had - (seconds - as_reply), 0)

  beyond_own = max(seconds - as_reply - had, 0)
  unused = before.unused - max(turn.interpretation - before.interpretation.remaining, 0)
  expect after.unused == max(unused - beyond_own, 0)

  others_had = before.groups.sum(group => group.remaining) - had
  others_pay = min(max(beyond_own - unused, 0), others_had)
  expect after.groups.sum(group => group.remaining) - after.groups[own].remaining
    == others_had - others_pay
  for at, group in before.groups {
    if at == own or others_had == 0 { continue }
    paid = group.remaining - after.groups[at].remaining
    expect (paid * others_had - others_pay * group.remaining).abs() < others_had
  }
}

// What's spoken past a floor turn is paid like any other speech, once the turn has been.
fn expect_overrun_paid_afterwards(take sitting: Sitting, after: Report, turn: Turn, seconds: Int) {
  sitting.apply(spoke(turn.speaker, min(seconds, turn.seconds)))
  past = Turn { ..turn, interpretation: 0 }
  expect_paid_in_order(Report(sitting), after, past, max(seconds - turn.seconds, 0))
}

test "a speech is accepted if it fits the sitting, and paid for in the right order" (
  setup: Setup,
  steps: List<Step>,
  seconds: Short,
) {
  for stage in play(setup.plan(), steps) {
    before = Report(stage.sitting)
    turn = before.running_order.first()?.turns.first() else continue
    most = before.length - before.elapsed - turn.interpretation
    for length in [seconds, seconds * 5, most, most + 1] {
      var tried = copy stage.sitting
      if length > most {
        expect tried.apply(spoke(turn.speaker, length)) fails :past_the_end(most)
      } else {
        tried.apply(spoke(turn.speaker, length))
        if turn.purpose == :floor {
          expect_overrun_paid_afterwards(stage.sitting, Report(tried), turn, length)
        } else {
          expect_paid_in_order(before, Report(tried), turn, length)
        }
      }
    }
  }
}

// Each item's speeches and replies, whenever they start.
fn listed(report: Report) -> List<List<Turn>> {
  report.running_order.map(debate => {
    debate.turns.filter(turn => turn.purpose != :floor).map(turn => Turn { ..turn, starts_at: 0 })
  })
}

test "a raised hand moves no time, and changes no speech or reply" (
  setup: Setup,
  steps: List<Step>,
) {
  for stage in play(setup.plan(), steps) {
    var raised = copy stage.sitting
    for member in stage.sitting.plan.members {
      raised.apply(raised_hand(member.name)) catch _ {}
    }

    expect raised.ledger == stage.sitting.ledger
      and listed(Report(raised)) == listed(Report(stage.sitting))
  }
}

test "a floor turn that keeps to time changes no speech or reply, nor bills its group for a delay" (
  setup: Setup,
  steps: List<Step>,
  brief: Short,
) {
  for stage in play(setup.plan(), generated.after_all_hands(steps)) {
    before = Report(stage.sitting)
    debate = before.running_order.first() else continue
    for at, turn in debate.turns {
      has_earlier_turn = debate.turns[..at].any(earlier => earlier.speaker == turn.speaker)
      if turn.purpose != :floor or has_earlier_turn { continue }

      own = before.groups.find_where(group => group.name == turn.group) else panic("it's listed")
      for seconds in [turn.seconds, min(brief, turn.seconds)] {
        var heard = copy stage.sitting
        heard.apply(spoke(turn.speaker, seconds))
        after = Report(heard)
        expect listed(after) == listed(before)
        expect after.groups[own].spent == before.groups[own].spent + seconds
        expect after.groups[own].remaining >= before.groups[own].remaining - seconds
        expect after.interpretation.spent == before.interpretation.spent + turn.interpretation
      }
    }
  }
}

fn speech_of(speaker: Str, report: Report) -> Turn? {
  try report.running_order[0].turns.first_where(
    turn => turn.speaker == speaker and turn.purpose == :speech
  )
}

// If a speech that was listed is now shorter or has to wait, then the replies and the other
// speeches that were listed leave too little for it, whoever else has a turn now.
fn expect_nothing_lost_to_waiting(plan: Plan, before: Report, after: Report) {
  kept = after.running_order[0].turns.filter(turn => {
    turn.purpose == :reply
      or turn.purpose == :speech and speech_of(turn.speaker, before) is not none
  })

  for_delays = after.interpretation.remaining + after.unused - kept.sum(turn => turn.interpretation)
  for asked in plan.requests {
    was = speech_of(asked.speaker, before) else continue
    group = after.groups.first_where(group => group.name == was.group) else panic("it's listed")
    spare = group.on_this_item - speech_seconds(kept, was.group)
    if speech_of(asked.speaker, after) is some(now) {
      expect now.seconds >= was.seconds or spare == 0
    } else if still_asks(asked.speaker, after) {
      expect spare < min(asked.seconds, plan.rules.shortest_speech_seconds)
        or for_delays < was.interpretation
    }
  }
}

fn still_asks(speaker: Str, report: Report) -> Bool {
  debate = report.running_order[0]
  debate.turns.any(turn => turn.speaker == speaker and turn.purpose != :reply)
    or debate.waiting.any(wait => wait.speaker == speaker and wait.purpose != :reply)
}

test "no listed speech loses a second, or its interpretation, to a request that was waiting" (
  crowd: Crowd,
  steps: List<Step>,
) {
  plan = crowd.plan()
  stages = play(plan, steps)
  for at in 1..stages.size {
    if stages[at].event == :closed { continue }
    expect_nothing_lost_to_waiting(plan, Report(stages[at - 1].sitting), Report(stages[at].sitting))
  }
}

// The house frees no time while anyone waits for interpretation.
fn expect_interpretation_paid_first(before: Report, after: Report) {
  waiting = after.running_order.flat_map(debate => debate.waiting)
  if waiting.any(wait => wait.lacks == :interpretation_time) {
    expect after.unused == 0
    for at, group in after.groups { expect group.remaining <= before.groups[at].remaining }
  }
}

test "no group gains from a closing or a yield to the house while anyone lacks interpretation" (
  crowd: Crowd,
  steps: List<Step>,
) {
  var plan = crowd.plan()
  plan.rules.interpretation.reserve_seconds = each(none, 0, 15, 30, 60)
  plan.length_seconds += 60
  for stage in play(plan, steps) {
    if stage.sitting.is_over() { continue }

    before = Report(stage.sitting)
    giver = before.groups[before.groups.size - 1]
    gifts = [1, 5, 25].filter(seconds => seconds <= giver.on_this_item)
    for event in gifts.map(seconds => yielded(giver.name, seconds)) + [:closed] {
      var freed = copy stage.sitting
      freed.apply(event)
      expect_interpretation_paid_first(before, Report(freed))
    }
  }
}

test "no number is too large" (
  setup: Setup,
  steps: List<Step>,
  sizes: [Positive; 4],
  replies: Count,
  floor: Floor,
) {
  var plan = setup.plan()
  plan.length_seconds = Int.max_value()
  plan.groups[0].seats = sizes[0]
  plan.agenda[0].weight = sizes[1]
  plan.rules.interpretation.delay_seconds["language 0"] = sizes[2]
  plan.rules.replies = Replies { seconds: 1, per_item: replies / 2 / plan.agenda.size }
  plan.rules.floor = floor
  for edit asked in plan.requests { asked.seconds = sizes[3] }

  expect play(plan, steps, long_speech: sizes[0]) succeeds
}

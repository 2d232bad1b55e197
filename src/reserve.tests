// Examples of the size of the reserve for interpretation, whether the library or the staff set it.
import ./budget { opening, share_out }
import ./helpers { after, order, remaining, times, waiting }
import ./report { Report }
import ./roster { Roster }
import ./samples { asks, brief_requests, even_plan, request, sample_plan, spoke, yielded }

// Every member asks `count` times for two minutes on the first item.
fn crowded_plan(count: Int) -> Plan {
  var plan = sample_plan()
  plan.rules.interpretation.delay_seconds = Map.of_pairs([("mt", 10), ("fr", 4)])
  for member in copy plan.members {
    plan.requests.grow_by(count, request(member.name, "Budget", 120))
  }

  plan
}

fn queues_of(plan: Plan) -> List<List<Bid>> { Roster(plan).queues(plan) }
fn opened(plan: Plan) -> Ledger { opening(plan, queues_of(plan)) }

test "the reserve covers the listed speakers and one more from each group, not every request" {
  plan = crowded_plan(50)
  expect speakers_listed(plan, opened(plan), 0, queues_of(plan)) == 6
  expect opened(plan).interpretation.left == (6 + 3) * 10
}

test "the reserve covers no more speakers than have asked, and every reply" {
  var plan = crowded_plan(1)
  expect opened(plan).interpretation.left == 7 * 10
  plan.rules.replies.per_item = 1
  expect opened(plan).interpretation.left == (7 + 2) * 10
}

test "no group's share depends on its speakers' languages" {
  var plan = crowded_plan(5)
  plan.members[each(0..7)].language = each("mt", "fr")
  expect opened(plan).accounts == opened(crowded_plan(5)).accounts
}

test "a reserve that the library sizes never takes a base allowance" {
  var plan = crowded_plan(5)
  plan.rules.interpretation.delay_seconds["mt"] = Int.max_value()
  expect opened(plan).time_on(0) == [60, 60, 60]
}

test "sharing out keeps what the real speakers need, and gives the rest to the groups" {
  var plan = crowded_plan(50)
  for edit member in plan.members { member.language = "fr" }
  ledger = share_out(plan, opened(plan), 0, queues_of(plan), 0, [0, 0, 0], none)
  expect (ledger.interpretation.left, ledger.unused) == ((6 + 3) * 4, 0)
  expect ledger.allotted() == opened(plan).allotted() + (6 + 3) * (10 - 4)
}

test "in a huge plan too, the reserve covers the listed speakers and one more from each group" {
  plan = crowded_plan(143)
  expect plan.requests.size == 1_001
  expect opened(plan).interpretation.left == (6 + 3) * 10
}

fn speakers(report: Report) -> List<Text> {
  report.running_order[0].turns.map(turn => turn.speaker)
}

// Everyone's speech is interpreted for 20 seconds.
fn plan_with_fixed_reserve(length_seconds: Int = 900, reserve: Int = 300) -> Plan {
  var plan = even_plan(length_seconds, groups: 2, items: 2, delay: 20)
  plan.rules.interpretation.reserve_seconds = reserve
  plan.requests = [
    request("Ana", "One", 120),
    request("Ben", "One", 240),
    request("Ben", "Two", 400),
  ]

  plan
}

test "a yield to the house leaves a fixed reserve whole" {
  report = after(plan_with_fixed_reserve(), [yielded("Red", 1)])
  expect report.interpretation.remaining == 300 and times(report) == ([149, 151], 0)
}

test "a closing keeps what's left of a fixed reserve, until the sitting ends" {
  events = [spoke("Ana", 120), spoke("Ben", 150), :closed]
  report = after(plan_with_fixed_reserve(), events)
  expect report.interpretation.remaining == 260 and times(report) == ([180, 150], 0)

  end = after(plan_with_fixed_reserve(), events[..] + [:closed])
  expect (end.interpretation.remaining, end.unused) == (0, 590)
}

test "a yield to the house makes a fixed reserve larger if it's too small" {
  plan = plan_with_fixed_reserve(600, reserve: 0)
  expect waiting(after(plan, []))
    == ["Ana 120 lacks interpretation_time", "Ben 240 lacks interpretation_time"]

  report = after(plan, [yielded("Red", 90)])
  expect report.interpretation.remaining == 60 and times(report) == ([60, 180], 0)
  expect speakers(report) == ["Ana", "Ben"]
}

test "a fixed reserve that was made larger isn't made smaller again" {
  report = after(plan_with_fixed_reserve(600, reserve: 0), [yielded("Red", 90), :closed])
  expect report.interpretation.remaining == 60
}

test "a reserve that the library sized gives back what's no longer needed" {
  var plan = plan_with_fixed_reserve()
  plan.rules.interpretation.reserve_seconds = none
  expect after(plan, []).interpretation.remaining == 60
  expect after(plan, [:closed]).interpretation.remaining == 20
}

test "someone who waited may still lack interpretation, and a yield to the house mends it" {
  var plan = plan_with_fixed_reserve(640, reserve: 40)
  plan.requests = [asks("Ana", 150), asks("Abe", 60), asks("Ben", 60)]
  expect speakers(after(plan, [])) == ["Ana", "Ben"]

  // Ana's early finish leaves seconds for Abe, but the time for interpretation is Ben's.
  expect speakers(after(plan, [spoke("Ana", 60)])) == ["Ben"]
  expect speakers(after(plan, [spoke("Ana", 60), yielded("Red", 19)])) == ["Ben"]
  expect speakers(after(plan, [spoke("Ana", 60), yielded("Red", 20)])) == ["Ben", "Abe"]
}

fn plan_with_long_speeches(brief: Int) -> Plan {
  requests = ["Ana", "Ben", "Gus"].map(name => asks(name, 240)) + brief_requests(brief, 30)
  var plan = even_plan(600, requests, delay: 10)
  plan.rules.shortest_speech_seconds = 180
  plan
}

test "one more brief request doesn't make the reserve so large that it silences the others" {
  plan = plan_with_long_speeches(brief: each(5, 6, 997))
  report = after(plan, [])
  expect report.interpretation.remaining == 60 and remaining(report) == [180, 180, 180]
  expect order(report) == ["0: Ana 180", "190: Ben 180", "380: Gus 180"]
  expect waiting(report)
    == plan.requests[3..].map(asked => "{asked.speaker} 30 lacks speaking_time")
}

// Red is 20 seconds short of listing Abe, so the brief requests pass him and take all the reserve.
fn plan_where_ben_lacks_interpretation() -> Plan {
  requests = [asks("Abe", 180)] + brief_requests(8, 10) + [asks("Ben", 60)]
  var plan = even_plan(380, requests, delay: 10)
  plan.rules.interpretation.reserve_seconds = 80
  plan.rules.shortest_speech_seconds = 120
  plan
}

test "yielding the missing seconds to the house ends a wait for interpretation" {
  lacking: List<Text> = ["Abe 180 lacks speaking_time", "Ben 60 lacks interpretation_time"]
  expect waiting(after(plan_where_ben_lacks_interpretation(), [])) == lacking

  report = after(plan_where_ben_lacks_interpretation(), [yielded("Green", 10)])
  expect report.interpretation.remaining == 90 and remaining(report) == [100, 100, 90]
  expect order(report)
    == ["0: A1 10", "20: Ben 60"] + List.filled_by(7, at => "{90 + at * 20}: A{at + 2} 10")
  expect waiting(report) == ["Abe 180 lacks speaking_time"]

  short = after(plan_where_ben_lacks_interpretation(), [yielded("Green", 9)])
  expect short.interpretation.remaining == 89 and remaining(short)[0] == 100
  expect waiting(short) == lacking
}

test "a fixed reserve grows to cover the brief requests that a yield really lists" {
  var plan = plan_where_ben_lacks_interpretation()
  plan.requests.insert(0, asks("Ana", 100))

  // With 20 seconds of the reserve as well, Red could list Abe in place of the brief requests.
  report = after(plan, [yielded("Green", 100)])
  expect waiting(report) == ["Abe 180 lacks speaking_time", "A8 10 lacks speaking_time"]
  expect report.interpretation.remaining == 110 and remaining(report) == [170, 100, 0]
}

// Listed speakers keep their turns, as a report shows it.
import ./helpers { after, order, remaining, waiting }
import ./plan { Floor, Item, Plan, Replies, Request }
import ./report { Report }
import ./samples {
  asks, asks_last_word, brief_requests, even_plan, granted_reply, raised_hand, request, set_delay,
  spoke, withdrew, yielded,
}
import ./sitting { Sitting }

test "one group's overrun doesn't silence another group" {
  requests = [asks("Ana", 120), asks("Abe", 180)] + brief_requests(5, 10) + [asks("Ben", 60)]
  plan = even_plan(960, requests, delay: 10)
  expect order(after(plan, [])) == ["0: Ana 120", "130: Ben 60", "200: Abe 180"]

  report = after(plan, [spoke("Ana", 245)])
  expect order(report) == ["255: Ben 60", "325: A1 10", "345: A2 10", "365: A3 10", "385: A4 10"]
  expect waiting(report) == ["Abe 180 lacks speaking_time", "A5 10 lacks interpretation_time"]
  expect remaining(report) == [55, 300, 300] and report.interpretation.remaining == 50
}

// Red has 180 seconds, so Ana's request passes Al's.
fn plan_where_al_waits(ana: Request = asks("Ana", 50)) -> Plan {
  even_plan(540, [asks("Abe", 130), asks("Al", 120), ana, asks("Ben", 90)])
}

test "an early finish doesn't take away a listed last word, and nor does a gift" {
  plan = plan_where_al_waits(asks_last_word("Ana", 50))
  expect waiting(after(plan, [])) == ["Al 120 lacks speaking_time"]

  report = after(plan, [spoke("Abe", 120)])
  expect order(report) == ["120: Ben 90", "210: Ana 50"]
  expect waiting(report) == ["Al 120 lacks speaking_time"] and remaining(report)[0] == 60
  expect order(after(plan, [spoke("Abe", 120), yielded("Blue", 50, to: "Red")]))
    == ["120: Ben 90", "210: Al 60", "270: Ana 50"]
}

test "someone who waited gets what the listed speakers leave, and speaks after them" {
  expect order(after(plan_where_al_waits(), [spoke("Abe", 60)]))
    == ["60: Ben 90", "150: Ana 50", "200: Al 70"]
  expect order(after(plan_where_al_waits(), [spoke("Abe", 60), yielded("Blue", 20, to: "Red")]))
    == ["60: Ben 90", "150: Ana 50", "200: Al 90"]
}

// The reserve is 25, so Ana waits for interpretation.
fn plan_with_long_delay() -> Plan {
  var plan = even_plan(565, [asks("Ana", 60), asks("Ben", 60), asks("Gus", 60)], delay: 10)
  set_delay(edit plan, "Ana", 30)
  plan.rules.interpretation.reserve_seconds = 25
  plan
}

test "too small a yield doesn't give the listed speakers' interpretation to someone who waits" {
  report = after(plan_with_long_delay(), [yielded("Red", 5)])
  expect order(report) == ["0: Ben 60", "70: Gus 60"] and report.interpretation.remaining == 30
  expect waiting(report) == ["Ana 60 lacks interpretation_time"]
  expect order(after(plan_with_long_delay(), [yielded("Red", 25)]))
    == ["0: Ana 60", "90: Ben 60", "160: Gus 60"]
}

test "a floor turn doesn't count as being listed" {
  var plan = plan_where_al_waits()
  plan.rules.floor.per_item = 1
  expect order(after(plan, [])) == ["0: Abe 130", "130: Ben 90", "220: Ana 50", "270: Al 60 floor"]
  expect order(after(plan, [spoke("Abe", 120)]))
    == ["120: Ben 90", "210: Ana 50", "260: Al 60 floor"]
}

test "after an overrun, a speaker who was listed is first for the floor turn" {
  var plan = plan_where_al_waits()
  plan.rules.floor.per_item = 1
  expect order(after(plan, [])).last() == "270: Al 60 floor"

  report = after(plan, [spoke("Abe", 140)])
  expect order(report) == ["140: Ben 90", "230: Ana 50 floor"]
  expect waiting(report) == ["Al 120 lacks speaking_time"] and remaining(report)[0] == 40
}

test "of two requests that are alike, a speech or a withdrawal ends just one" {
  plan = even_plan(540, [asks("Ana", 100), asks("Ana", 100), asks("Ben", 60)])
  expect order(after(plan, [])) == ["0: Ana 100", "100: Ben 60", "160: Ana 80"]
  expect order(after(plan, [spoke("Ana", 90)])) == ["90: Ben 60", "150: Ana 90"]
  expect order(after(plan, [withdrew("Ana")])) == ["0: Ana 100", "100: Ben 60"]
}

test "a withdrawal drops a member's listed request before one that waits" {
  plan = even_plan(540, [asks("Abe", 130), asks("Ana", 120), asks("Ana", 50)])
  report = after(plan, [withdrew("Ana")])
  expect order(report) == ["0: Abe 130"] and waiting(report) == ["Ana 120 lacks speaking_time"]
}

test "a raised hand moves those who wait too, but an event that's refused doesn't" {
  var plan = plan_with_long_delay()
  plan.requests.push(asks("Abe", 180))
  for name in ["Abe", "Al"] { set_delay(edit plan, name, 0) }
  plan.rules.floor = Floor { seconds: 600, per_item: 1 }
  set_delay(edit plan, "Ana", 600)

  var sitting = Sitting(plan)
  expect sitting.apply(
    each(
      spoke("Ben", 999),
      withdrew("Al"),
      granted_reply("Al"),
      raised_hand("Ben"),
      yielded("Red", 999),
    )
  ) fails _
  expect waiting(Report(sitting)) == ["Ana 60 lacks interpretation_time"]

  // Ana is now behind Abe, who has all of Red's time.
  sitting.apply(raised_hand("Al"))
  expect waiting(Report(sitting)) == ["Ana 60 lacks speaking_time", "Al 600 floor lacks floor_turn"]
}

test "a reply is cut, or waits, if an overrun has taken its reserve" {
  var plan = even_plan(660, [asks("Ana", 180)])
  plan.rules.replies = Replies { seconds: 120, per_item: 1 }
  expect order(after(plan, [spoke("Ana", 570), granted_reply("Ben")])) == ["570: Ben 90 reply"]

  report = after(plan, [spoke("Ana", 601), granted_reply("Ben")])
  expect order(report).is_empty() and waiting(report) == ["Ben 120 reply lacks speaking_time"]
}

test "a later item keeps the plan's order until it opens" {
  var plan = Plan { ..plan_where_al_waits(), length_seconds: 1080 }
  plan.agenda.insert(0, Item { title: "Zero" })
  plan.requests.push(request("Abe", "Zero", 180))
  expect after(plan, []).running_order[1].waiting.map(wait => wait.speaker) == ["Al"]
  expect waiting(after(plan, [spoke("Abe", 170), :closed])) == ["Ana 50 lacks speaking_time"]
}

test "a reply still has first call on interpretation, and can cost a speaker their turn" {
  var plan = even_plan(570, [asks("Ana", 60), asks("Ben", 60), asks("Gus", 60)], delay: 10)
  plan.rules.interpretation.reserve_seconds = 30
  plan.rules.replies.per_item = 1
  report = after(plan, [granted_reply("Ben")])
  expect order(report) == ["0: Ben 60 reply", "70: Ana 60", "140: Ben 60"]
  expect waiting(report) == ["Gus 60 lacks interpretation_time"]
}

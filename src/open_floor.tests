// Raised hands and floor turns, as a report shows them.
import ./events { Event }
import ./helpers { after, order, remaining, sitting_after, waiting }
import ./plan { Plan, Replies }
import ./report { Report }
import ./samples {
  asks, even_plan, granted_reply, raised_hand, request, set_delay, spoke, withdrew, yielded,
}

// A sitting of Red and Blue alone.
fn plan_with_floor(length_seconds: Int, floor_turns: Int = 1, items: Int = 1) -> Plan {
  var plan = even_plan(length_seconds, groups: 2, items: items)
  plan.rules.floor.per_item = floor_turns
  plan
}

// Each group has 180 seconds, which leaves Red none for Abe and Amy.
fn plan_where_two_wait(floor_turns: Int = 2) -> Plan {
  var plan = even_plan(540, [asks("Ana", 180), asks("Abe", 90), asks("Amy", 45), asks("Ben", 120)])
  plan.rules.floor.per_item = floor_turns
  plan
}

fn on_floor(report: Report) -> List<Text> {
  report.running_order[0].turns.filter(turn => turn.purpose == :floor).map(turn => turn.speaker)
}

test "without the floor rule, those with no time wait, and a hand is refused" {
  expect waiting(after(plan_where_two_wait(floor_turns: 0), []))
    == ["Abe 90 lacks speaking_time", "Amy 45 lacks speaking_time"]
  expect after(plan_where_two_wait(floor_turns: 0), [raised_hand("Gus")]) fails :no_floor_turns
}

test "a hand is refused from a stranger, and from a member who has already asked" {
  expect after(plan_where_two_wait(), [raised_hand("Zoe")]) fails :unknown_member("Zoe")

  name = each("Gus", "Abe", "Ben")
  hands = [raised_hand("Bob"), raised_hand("Gus"), raised_hand(name)]
  expect after(plan_where_two_wait(), hands) fails :already_asked(name)
}

test "a reply, or a request that was heard or withdrawn, doesn't stop a hand" {
  var plan = plan_where_two_wait()
  plan.rules.replies.per_item = 1
  expect after(plan, [granted_reply("Gus"), raised_hand("Gus")]) succeeds
  expect after(plan, [each(spoke("Ben", 120), withdrew("Ben")), raised_hand("Ben")]) succeeds
}

// No floor turn fits this sitting, so every hand waits.
fn plan_with_long_turns() -> Plan {
  var plan = plan_with_floor(400, items: 2)
  plan.rules.floor.seconds = 500
  plan
}

test "hands wait in the order raised, until they're withdrawn or the item closes" {
  plan = plan_with_long_turns()
  hands = [raised_hand("Ben"), raised_hand("Ana")]
  expect waiting(after(plan, hands))
    == ["Ben 500 floor lacks floor_turn", "Ana 500 floor lacks floor_turn"]
  expect waiting(after(plan, hands + [withdrew("Ben")])) == ["Ana 500 floor lacks floor_turn"]
  expect waiting(after(plan, hands + [:closed])).is_empty()
  expect after(plan, hands + [spoke("Ben", 10)]) fails :no_turn("Ben")
}

test "a hand counts in no shortfall and no reserve's size" {
  var plan = plan_with_long_turns()
  set_delay(edit plan, "Ana", 20)
  report = after(plan, [raised_hand("Ana"), yielded("Blue", 50)])
  expect (report.interpretation.remaining, report.unused) == (0, 50)
}

test "those who wait get floor turns after the speeches, and no time moves yet" {
  report = after(plan_where_two_wait(), [])
  expect order(report) == ["0: Ana 180", "180: Ben 120", "300: Abe 60 floor", "360: Amy 45 floor"]
  expect waiting(report).is_empty() and remaining(report) == [180, 180, 180]
}

test "the other groups pay for the seconds really spoken, by their spare time" {
  (seconds, blue, green) = each((60, 45, 135), (40, 50, 150), (80, 40, 120))
  report =
    after(plan_where_two_wait(), [spoke("Ana", 180), spoke("Ben", 120), spoke("Abe", seconds)])
  expect report.groups[0].spent == 180 + seconds and remaining(report) == [0, blue, green]
  expect order(report) == ["{300 + seconds}: Amy 45 floor"]
}

test "hands share the floor turns with those who wait" {
  hands = [raised_hand("Bob"), raised_hand("Gus")]
  report = after(plan_where_two_wait(), hands)
  expect on_floor(report) == ["Abe", "Bob"]
  expect waiting(report) == ["Amy 45 lacks speaking_time", "Gus 60 floor lacks floor_turn"]
  expect on_floor(after(plan_where_two_wait(), hands + [withdrew("Bob")])) == ["Abe", "Gus"]
}

test "an overrun puts a group back, and a floor turn can be heard out of order" {
  events = [raised_hand("Bob"), spoke("Ana", 190)]
  expect order(after(plan_where_two_wait(), events))
    == ["190: Ben 120", "310: Bob 60 floor", "370: Abe 60 floor"]

  report = after(plan_where_two_wait(), events + [spoke("Abe", 60)])
  expect remaining(report) == [0, 161, 129]
  expect order(report) == ["250: Ben 120", "370: Bob 60 floor"]
  expect waiting(report) == ["Amy 45 lacks speaking_time"]
}

test "floor turns go by each group's count per seat" {
  var plan = plan_with_floor(400, floor_turns: 5)
  plan.groups.reverse()
  plan.groups[1].seats = 30
  plan.rules.floor.seconds = 30
  hands = ["Ana", "Abe", "Amy", "Ben", "Bob"].map(name => raised_hand(name))
  expect on_floor(after(plan, hands)) == ["Ben", "Ana", "Abe", "Amy", "Bob"]
}

fn plan_with_two_items(ben_on_two: Int) -> Plan {
  var plan = plan_with_floor(480, items: 2)
  plan.requests = [
    request("Ana", "One", 120),
    request("Abe", "One", 60),
    request("Ana", "Two", 100),
    request("Ben", "Two", ben_on_two),
  ]

  plan
}

test "a floor turn is paid from the last item, and leaves the speeches there alone" {
  opening = after(plan_with_two_items(190), [])
  expect on_floor(opening) == ["Abe"] and opening.running_order[1].turns[0].starts_at == 180

  report = after(plan_with_two_items(190), [spoke("Ana", 120), spoke("Abe", 60)])
  expect remaining(report) == [100, 200] and report.groups[1].on_this_item == 120
  expect report.running_order[1] == opening.running_order[1]
  expect waiting(after(plan_with_two_items(201), [])) == ["Abe 60 lacks speaking_time"]
}

fn plan_with_small_reserve(ben: Int) -> Plan {
  var plan = plan_with_floor(245)
  plan.rules.interpretation.reserve_seconds = 5
  set_delay(edit plan, "Ana", 20)
  plan.requests = [asks("Ben", ben)]
  plan
}

test "the other groups pay for a delay that the house can't, and the speaker's never does" {
  events = [raised_hand("Ana"), spoke("Ben", 100), spoke("Ana", 60)]
  report = after(plan_with_small_reserve(100), events)
  expect remaining(report) == [60, 5]
  expect (report.interpretation.spent, report.interpretation.remaining) == (20, 0)
  expect waiting(after(plan_with_small_reserve(110), [raised_hand("Ana")]))
    == ["Ana 60 floor lacks floor_turn"]
}

test "the house keeps the delay of a reply that can still be granted" {
  var plan = plan_with_floor(450)
  plan.rules.replies = Replies { seconds: 60, per_item: 1 }
  plan.rules.interpretation.reserve_seconds = 30
  set_delay(edit plan, "Abe", 20)
  plan.requests = [asks("Ana", 180), asks("Ben", 60)]
  expect after(plan, [yielded("Blue", 40)]).unused == 40

  report = after(plan, [yielded("Blue", 40), raised_hand("Abe"), spoke("Abe", 60)])
  expect (report.interpretation.remaining, report.unused) == (10, 10)
  expect remaining(report) == [180, 110]
}

test "turns that were heard count toward the item's limit, and their seconds for the sitting" {
  var plan = plan_with_floor(400, items: 2)
  heard: List<Event> = [raised_hand("Ana"), spoke("Ana", 1)]
  hands = [raised_hand("Ana"), raised_hand("Ben")]
  expect on_floor(after(plan, hands)) == ["Ana"]
  expect on_floor(after(plan, heard + hands)).is_empty()
  expect on_floor(after(plan, heard + [:closed] + hands)) == ["Ben"]
}

test "a floor turn follows the replies, and doesn't use up its group's place in the alternation" {
  var plan = plan_with_floor(660, floor_turns: 2)
  plan.rules.replies = Replies { seconds: 60, per_item: 1, timing: :end_of_item }
  plan.requests = [asks("Ana", 100), asks("Ben", 100)]
  events = [raised_hand("Abe"), raised_hand("Bob"), granted_reply("Bob"), spoke("Abe", 60)]
  expect order(after(plan, events))
    == ["60: Ana 100", "160: Ben 100", "260: Bob 60 reply", "320: Bob 60 floor"]
}

test "a request with a floor turn still counts in its group's shortfall" {
  expect remaining(after(plan_where_two_wait(), [yielded("Green", 140)])) == [315, 180, 40]
}

test "a member has a floor turn for each request that waits, and the first is heard first" {
  var plan = even_plan(540, [asks("Abe", 180), asks("Ana", 90), asks("Ana", 40)])
  plan.rules.floor.per_item = 2
  expect order(after(plan, [])) == ["0: Abe 180", "180: Ana 60 floor", "240: Ana 40 floor"]

  report = after(plan, [spoke("Ana", 60)])
  expect order(report) == ["60: Abe 180", "240: Ana 40 floor"]
  expect remaining(report) == [180, 150, 150]
}

test "a withdrawal drops a member's reply before a hand that they raised earlier" {
  var plan = even_plan(600)
  plan.rules.replies.per_item = 1
  plan.rules.floor.per_item = 1
  var sitting = sitting_after(plan, [raised_hand("Ben"), granted_reply("Ben")])
  expect order(Report(sitting)) == ["0: Ben 60 reply", "60: Ben 60 floor"]

  sitting.apply(withdrew("Ben"))
  expect order(Report(sitting)) == ["0: Ben 60 floor"]

  sitting.apply(withdrew("Ben"))
  expect order(Report(sitting)).is_empty() and waiting(Report(sitting)).is_empty()
  expect sitting.apply(withdrew("Ben")) fails :no_request("Ben")
}

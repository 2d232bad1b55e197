// Raised hands and floor turns, as a report shows them.
import ./events { Event }
import ./helpers { after, order, remaining, waiting }
import ./plan { Group, Item, Member, Plan, Replies }
import ./report { Report }
import ./samples { granted_reply, raised_hand, request, spoke, withdrew, yielded }

// The groups have equal seats, and the item is One. A member's initial tells their group.
fn plan_of(length_seconds: Int, groups: [Str], floor_turns: Int) -> Plan {
  members = [
    Member { name: "Ana", group: "Red" },
    Member { name: "Abe", group: "Red" },
    Member { name: "Amy", group: "Red" },
    Member { name: "Ben", group: "Blue" },
    Member { name: "Bob", group: "Blue" },
    Member { name: "Gus", group: "Green" },
  ]

  var plan = Plan {
    length_seconds,
    groups: groups.map(name => Group { name, seats: 10 }),
    agenda: [Item { title: "One" }],
    members: members.filter(member => groups.has(member.group)),
  }

  plan.rules.floor.per_item = floor_turns
  plan
}

// Each group has 180 seconds, which leaves Red none for Abe and Amy.
fn plan_a(floor_turns: Int = 2) -> Plan {
  var plan = plan_of(540, ["Red", "Blue", "Green"], floor_turns)
  plan.requests = [
    request("Ana", "One", 180),
    request("Abe", "One", 90),
    request("Amy", "One", 45),
    request("Ben", "One", 120),
  ]

  plan
}

fn Plan.give_french_to(edit self, name: Str) {
  @rules.interpretation.delay_seconds["French"] = 20
  for edit member in @members {
    if member.name == name { member.language = "French" }
  }
}

fn on_floor(report: Report) -> List<Text> {
  report.running_order[0].turns.filter(turn => turn.purpose == :floor).map(turn => turn.speaker)
}

test "without the floor rule, those with no time wait, and a hand is refused" {
  expect waiting(after(plan_a(floor_turns: 0), []))
    == ["Abe 90 lacks speaking_time", "Amy 45 lacks speaking_time"]
  expect after(plan_a(floor_turns: 0), [raised_hand("Gus")]) fails :no_floor_turns
}

test "a hand is refused from a stranger, and from a member who has already asked" {
  expect after(plan_a(), [raised_hand("Zoe")]) fails :unknown_member("Zoe")

  name = each("Gus", "Abe", "Ben")
  expect after(plan_a(), [
    raised_hand("Bob"),
    raised_hand("Gus"),
    raised_hand(name),
  ]) fails :already_asked(name)
}

test "a reply, or a request that was heard or withdrawn, doesn't stop a hand" {
  var plan = plan_a()
  plan.rules.replies.per_item = 1
  expect after(plan, [granted_reply("Gus"), raised_hand("Gus")]) succeeds
  expect after(plan, [each(spoke("Ben", 120), withdrew("Ben")), raised_hand("Ben")]) succeeds
}

// No floor turn fits this sitting, so every hand waits.
fn plan_with_long_turns() -> Plan {
  var plan = plan_of(400, ["Red", "Blue"], 1)
  plan.agenda.push(Item { title: "Two" })
  plan.rules.floor.seconds = 500
  plan
}

test "hands wait in the order raised, until they're withdrawn or the item closes" {
  plan = plan_with_long_turns()
  hands = [raised_hand("Ben"), raised_hand("Ana")]
  expect waiting(after(plan, hands))
    == ["Ben 500 floor lacks floor_turn", "Ana 500 floor lacks floor_turn"]
  expect waiting(after(plan, hands + [withdrew("Ben")])) == ["Ana 500 floor lacks floor_turn"]
  expect waiting(after(plan, hands + [:closed])).is_empty()
  expect after(plan, hands + [spoke("Ben", 10)]) fails :no_turn("Ben")
}

test "a hand counts in no shortfall and no reserve's size" {
  var plan = plan_with_long_turns()
  plan.give_french_to("Ana")
  report = after(plan, [raised_hand("Ana"), yielded("Blue", 50)])
  expect (report.interpretation.remaining, report.unused) == (0, 50)
}

test "those who wait get floor turns after the speeches, and no time moves yet" {
  report = after(plan_a(), [])
  expect order(report) == ["0: Ana 180", "180: Ben 120", "300: Abe 60 floor", "360: Amy 45 floor"]
  expect waiting(report).is_empty() and remaining(report) == [180, 180, 180]
}

test "the other groups pay for the seconds really spoken, by their spare time" {
  (seconds, blue, green) = each((60, 45, 135), (40, 50, 150), (80, 40, 120))
  report = after(plan_a(), [spoke("Ana", 180), spoke("Ben", 120), spoke("Abe", seconds)])
  expect report.groups[0].spent == 180 + seconds and remaining(report) == [0, blue, green]
  expect order(report) == ["{300 + seconds}: Amy 45 floor"]
}

test "hands share the floor turns with those who wait" {
  hands = [raised_hand("Bob"), raised_hand("Gus")]
  report = after(plan_a(), hands)
  expect on_floor(report) == ["Abe", "Bob"]
  expect waiting(report) == ["Amy 45 lacks speaking_time", "Gus 60 floor lacks floor_turn"]
  expect on_floor(after(plan_a(), hands + [withdrew("Bob")])) == ["Abe", "Gus"]
}

test "an overrun puts a group back, and a floor turn can be heard out of order" {
  events = [raised_hand("Bob"), spoke("Ana", 190)]
  expect order(after(plan_a(), events))
    == ["190: Ben 120", "310: Bob 60 floor", "370: Abe 60 floor"]

  report = after(plan_a(), events + [spoke("Abe", 60)])
  expect remaining(report) == [0, 161, 129]
  expect order(report) == ["250: Ben 120", "370: Bob 60 floor"]
  expect waiting(report) == ["Amy 45 lacks speaking_time"]
}

test "floor turns go by each group's count per seat" {
  var plan = plan_of(400, ["Blue", "Red"], 5)
  plan.groups[1].seats = 30
  plan.rules.floor.seconds = 30
  hands = ["Ana", "Abe", "Amy", "Ben", "Bob"].map(name => raised_hand(name))
  expect on_floor(after(plan, hands)) == ["Ben", "Ana", "Abe", "Amy", "Bob"]
}

fn plan_with_two_items(ben_on_two: Int) -> Plan {
  var plan = plan_of(480, ["Red", "Blue"], 1)
  plan.agenda.push(Item { title: "Two" })
  plan.requests = [
    request("Ana", "One", 120),
    request("Abe", "One", 60),
    request("Ana", "Two", 100),
    request("Ben", "Two", ben_on_two),
  ]

  plan
}

test "a floor turn is paid from the last item, and leaves the speeches there alone" {
  opening = after(plan_with_two_items(190), [])
  expect on_floor(opening) == ["Abe"] and opening.running_order[1].turns[0].starts_at == 180

  report = after(plan_with_two_items(190), [spoke("Ana", 120), spoke("Abe", 60)])
  expect remaining(report) == [100, 200] and report.groups[1].on_this_item == 120
  expect report.running_order[1] == opening.running_order[1]
  expect waiting(after(plan_with_two_items(201), [])) == ["Abe 60 lacks speaking_time"]
}

fn plan_with_small_reserve(ben: Int) -> Plan {
  var plan = plan_of(245, ["Red", "Blue"], 1)
  plan.rules.interpretation.reserve_seconds = 5
  plan.give_french_to("Ana")
  plan.requests = [request("Ben", "One", ben)]
  plan
}

test "the other groups pay for a delay that the house can't, and the speaker's never does" {
  events = [raised_hand("Ana"), spoke("Ben", 100), spoke("Ana", 60)]
  report = after(plan_with_small_reserve(100), events)
  expect remaining(report) == [60, 5]
  expect (report.interpretation.spent, report.interpretation.remaining) == (20, 0)
  expect waiting(after(plan_with_small_reserve(110), [raised_hand("Ana")]))
    == ["Ana 60 floor lacks floor_turn"]
}

test "the house keeps the delay of a reply that can still be granted" {
  var plan = plan_of(450, ["Red", "Blue"], 1)
  plan.rules.replies = Replies { seconds: 60, per_item: 1 }
  plan.rules.interpretation.reserve_seconds = 30
  plan.give_french_to("Abe")
  plan.requests = [request("Ana", "One", 180), request("Ben", "One", 60)]
  expect after(plan, [yielded("Blue", 40)]).unused == 40

  report = after(plan, [yielded("Blue", 40), raised_hand("Abe"), spoke("Abe", 60)])
  expect (report.interpretation.remaining, report.unused) == (10, 10)
  expect remaining(report) == [180, 110]
}

test "turns that were heard count toward the item's limit, and their seconds for the sitting" {
  var plan = plan_of(400, ["Red", "Blue"], 1)
  plan.agenda.push(Item { title: "Two" })
  heard: List<Event> = [raised_hand("Ana"), spoke("Ana", 1)]
  hands = [raised_hand("Ana"), raised_hand("Ben")]
  expect on_floor(after(plan, hands)) == ["Ana"]
  expect on_floor(after(plan, heard + hands)).is_empty()
  expect on_floor(after(plan, heard + [:closed] + hands)) == ["Ben"]
}

test "a floor turn follows the replies, and doesn't use up its group's place in the alternation" {
  var plan = plan_of(660, ["Red", "Blue"], 2)
  plan.rules.replies = Replies { seconds: 60, per_item: 1, timing: :end_of_item }
  plan.requests = [request("Ana", "One", 100), request("Ben", "One", 100)]
  events = [raised_hand("Abe"), raised_hand("Bob"), granted_reply("Bob"), spoke("Abe", 60)]
  expect order(after(plan, events))
    == ["60: Ana 100", "160: Ben 100", "260: Bob 60 reply", "320: Bob 60 floor"]
}

test "a request with a floor turn still counts in its group's shortfall" {
  expect remaining(after(plan_a(), [yielded("Green", 140)])) == [315, 180, 40]
}

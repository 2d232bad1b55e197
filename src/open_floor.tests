// Raised hands and floor turns, as a report shows them.
import ./events { Event }
import ./plan { Floor, Group, Item, Member, Plan, Replies }
import ./report { Report }
import ./samples { granted_reply, raised_hand, request, spoke, withdrew, yielded }
import ./sitting { Sitting }

// The groups have equal seats, and the item is One. A member's initial tells their group.
fn plan_of(length_seconds: Int, groups: [Str], floor_turns: Int) -> Plan {
  members = [
    Member { name: "Ana", group: "Red" },
    Member { name: "Abe", group: "Red" },
    Member { name: "Amy", group: "Red" },
    Member { name: "Ben", group: "Blue" },
    Member { name: "Bob", group: "Blue" },
    Member { name: "Gus", group: "Green" },
  ]

  var plan = Plan {
    length_seconds,
    groups: groups.map(name => Group { name, seats: 10 }),
    agenda: [Item { title: "One" }],
    members: members.filter(member => groups.has(member.group)),
  }

  plan.rules.floor.per_item = floor_turns
  plan
}

// Each group has 180 seconds, which leaves Red none for Abe and Amy.
fn plan_a(floor_turns: Int = 2) -> Plan {
  var plan = plan_of(540, ["Red", "Blue", "Green"], floor_turns)
  plan.requests = [
    request("Ana", "One", 180),
    request("Abe", "One", 90),
    request("Amy", "One", 45),
    request("Ben", "One", 120),
  ]

  plan
}

fn Plan.give_french_to(edit self, name: Str) {
  @rules.interpretation.delay_seconds["French"] = 20
  for edit member in @members {
    if member.name == name { member.language = "French" }
  }
}

fn after(plan: Plan, events: [Event]) -> Report {
  var sitting = Sitting(plan)
  for event in events { sitting.apply(event) }
  Report(sitting)
}

fn waiting(report: Report) -> List<Text> {
  report.running_order[0].waiting.map(
    wait => "{wait.speaker} {wait.seconds} {wait.purpose.name} lacks {wait.lacks.name}"
  )
}

test "without the floor rule, those with no time wait, and a hand is refused" {
  expect waiting(after(plan_a(floor_turns: 0), []))
    == ["Abe 90 speech lacks speaking_time", "Amy 45 speech lacks speaking_time"]
  expect after(plan_a(floor_turns: 0), [raised_hand("Gus")]) fails :no_floor_turns
}

test "a hand is refused from a stranger, and from a member who has already asked" {
  expect after(plan_a(), [raised_hand("Zoe")]) fails :unknown_member("Zoe")

  name = each("Gus", "Abe", "Ben")
  expect after(plan_a(), [
    raised_hand("Bob"),
    raised_hand("Gus"),
    raised_hand(name),
  ]) fails :already_asked(name)
}

test "a reply, or a request that was heard or withdrawn, doesn't stop a hand" {
  var plan = plan_a()
  plan.rules.replies.per_item = 1
  expect after(plan, [granted_reply("Gus"), raised_hand("Gus")]) succeeds
  expect after(plan, [each(spoke("Ben", 120), withdrew("Ben")), raised_hand("Ben")]) succeeds
}

// No floor turn fits this sitting, so every hand waits.
fn plan_with_long_turns() -> Plan {
  var plan = plan_of(400, ["Red", "Blue"], 1)
  plan.agenda.push(Item { title: "Two" })
  plan.rules.floor.seconds = 500
  plan
}

test "hands wait in the order raised, until they're withdrawn or the item closes" {
  plan = plan_with_long_turns()
  hands = [raised_hand("Ben"), raised_hand("Ana")]
  expect waiting(after(plan, hands))
    == ["Ben 500 floor lacks floor_turn", "Ana 500 floor lacks floor_turn"]
  expect waiting(after(plan, hands + [withdrew("Ben")])) == ["Ana 500 floor lacks floor_turn"]
  expect waiting(after(plan, hands + [:closed])).is_empty()
  expect after(plan, hands + [spoke("Ben", 10)]) fails :no_turn("Ben")
}

test "a hand counts in no shortfall and no reserve's size" {
  var plan = plan_with_long_turns()
  plan.give_french_to("Ana")
  report = after(plan, [raised_hand("Ana"), yielded("Blue", 50)])
  expect (report.interpretation.remaining, report.unused) == (0, 50)
}

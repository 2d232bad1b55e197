// These tests import the library by its name, so they see only what its users do.
import speaking_time {
  Debate, Floor, Group, GroupTime, Interpretation, Item, Member, Mention, Plan, Replies, Report,
  Request, ReservedTime, Rules, Sitting, Speech, Turn, Waiting, Yield,
}

// Red gets 200 seconds and Blue 100.
fn small_plan() -> Plan {
  Plan {
    length_seconds: 350,
    groups: [Group { name: "Red", seats: 2 }, Group { name: "Blue", seats: 1 }],
    agenda: [Item { title: "Budget" }],
    members: [
      Member { name: "Rita", group: "Red", language: "mt" },
      Member { name: "Rui", group: "Red" },
      Member { name: "Bo", group: "Blue" },
    ],
    requests: [
      Request { speaker: "Rita", item: "Budget", seconds: 120 },
      Request { speaker: "Rui", item: "Budget", seconds: 60 },
      Request { speaker: "Bo", item: "Budget", seconds: 90 },
    ],
    rules: Rules {
      interpretation: Interpretation {
        delay_seconds: Map.of_pairs([("mt", 10)]),
        reserve_seconds: 20,
      },
      replies: Replies { seconds: 30, per_item: 1 },
    },
  }
}

test "a caller can build a plan, apply each kind of event and read the whole report" {
  var sitting = Sitting(small_plan())
  sitting.apply(:spoke(Speech { speaker: "Rita", seconds: 130 }))
  sitting.apply(:granted_reply(Mention { speaker: "Bo" }))
  sitting.apply(:withdrew(Mention { speaker: "Rui" }))
  sitting.apply(:yielded(Yield { group: "Blue", seconds: 50, to: "Red" }))

  reply = Turn {
    starts_at: 140,
    speaker: "Bo",
    group: "Blue",
    purpose: :reply,
    seconds: 30,
    interpretation: 0,
  }

  speech = Waiting {
    speaker: "Bo",
    group: "Blue",
    purpose: :speech,
    seconds: 90,
    lacks: :speaking_time,
  }

  expect Report(sitting) == Report {
    length: 350,
    allotted: 300,
    reserved: 50,
    unused: 0,
    elapsed: 140,
    groups: [
      GroupTime { name: "Red", spent: 130, remaining: 120, on_this_item: 120 },
      GroupTime { name: "Blue", spent: 0, remaining: 50, on_this_item: 50 },
    ],
    interpretation: ReservedTime { spent: 10, remaining: 10 },
    replies: ReservedTime { spent: 0, remaining: 30 },
    running_order: [Debate { title: "Budget", turns: [reply], waiting: [speech] }],
  }

  sitting.apply(:closed)
  expect sitting.is_over()
}

test "a caller can open the floor, raise a hand and record its turn" {
  var plan = small_plan()
  plan.rules.floor = Floor { seconds: 20, per_item: 1 }
  var sitting = Sitting(plan)
  sitting.apply(:spoke(Speech { speaker: "Bo", seconds: 90 }))
  sitting.apply(:raised_hand(Mention { speaker: "Bo" }))
  expect Report(sitting).running_order[0].turns.last() == Turn {
    starts_at: 280,
    speaker: "Bo",
    group: "Blue",
    purpose: :floor,
    seconds: 20,
    interpretation: 0,
  }

  sitting.apply(:spoke(Speech { speaker: "Bo", seconds: 20 }))
  expect Report(sitting).groups.map(group => group.remaining) == [190, 0]
}

test "a caller can give one request on an item the last word" {
  var plan = small_plan()
  plan.requests[0] = Request { speaker: "Rita", item: "Budget", seconds: 120, last_word: true }
  expect Report(Sitting(plan)).running_order[0].turns.map(turn => turn.speaker)
    == ["Rui", "Bo", "Rita"]

  plan.requests[2].last_word = true
  expect Sitting(plan) fails :two_last_words("Budget")
}

test "a caller can tell why a plan or an event is refused" {
  expect Sitting(Plan { ..small_plan(), members: [] }) fails :unknown(:member, "Rita")

  var sitting = Sitting(small_plan())
  expect sitting.apply(:yielded(Yield { group: "Blue", seconds: 101 })) fails :yields_too_much(100)
}

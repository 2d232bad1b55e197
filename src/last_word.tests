// The rapporteur's last word, as a report shows it.
import ./plan { Group, Item, Member, Plan, Request }
import ./samples { last_word, request }
import ./sitting { Sitting }

// The groups have equal seats, and 180 seconds each on every item.
fn plan_of(requests: [Request], items: [Str] = ["One"]) -> Plan {
  Plan {
    length_seconds: 540 * items.size,
    groups: ["Red", "Blue", "Green"].map(name => Group { name, seats: 10 }),
    agenda: items.map(title => Item { title }),
    members: [
      Member { name: "Ana", group: "Red" },
      Member { name: "Abe", group: "Red" },
      Member { name: "Ben", group: "Blue" },
      Member { name: "Bob", group: "Blue" },
      Member { name: "Gus", group: "Green" },
    ],
    requests,
  }
}

fn two_items() -> Plan {
  requests = [
    last_word("Ana", "One", 120),
    request("Ben", "One", 90),
    last_word("Ben", "Two", 60),
    request("Gus", "Two", 60),
  ]

  plan_of(requests, ["One", "Two"])
}

test "each item may have one last word, and no more" {
  var plan = two_items()
  expect Sitting(plan) succeeds
  plan.requests[1].last_word = true
  expect Sitting(plan) fails :two_last_words("One")
}

test "one member can't have two last words on an item either" {
  var plan = two_items()
  plan.requests.push(last_word("Ben", "Two", 30))
  expect Sitting(plan) fails :two_last_words("Two")
}

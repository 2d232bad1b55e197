import ./roster { Roster }
import ./samples { request, sample_plan }

// Every member asks `times` times for two minutes on the first item.
fn crowded_plan(times: Int) -> Plan {
  var plan = sample_plan()
  plan.rules.interpretation.delay_seconds = Map.of_pairs([("mt", 10), ("fr", 4)])
  for member in copy plan.members {
    plan.requests.grow_by(times, request(member.name, "Budget", 120))
  }

  plan
}

fn queues_of(plan: Plan) -> List<List<Bid>> { Roster(plan).queues(plan) }
fn opened(plan: Plan) -> Ledger { opening(plan, queues_of(plan)) }

test "the reserve covers the listed speakers and one more from each group, not every request" {
  plan = crowded_plan(50)
  expect reserve.speakers_listed(plan, opened(plan), 0, queues_of(plan)) == 6
  expect opened(plan).interpretation.left == (6 + 3) * 10
}

test "the reserve covers no more speakers than have asked, and every reply" {
  var plan = crowded_plan(1)
  expect opened(plan).interpretation.left == 7 * 10
  plan.rules.replies.per_item = 1
  expect opened(plan).interpretation.left == (7 + 2) * 10
}

test "no group's share depends on its speakers' languages" {
  var plan = crowded_plan(5)
  plan.members[each(0..7)].language = each("mt", "fr")
  expect opened(plan).accounts == opened(crowded_plan(5)).accounts
}

test "a reserve that the library sizes never takes a base allowance" {
  var plan = crowded_plan(5)
  plan.rules.interpretation.delay_seconds["mt"] = Int.max_value()
  expect opened(plan).time_on(0) == [60, 60, 60]
}

test "sharing out keeps what the real speakers need, and gives the rest to the groups" {
  var plan = crowded_plan(50)
  for edit member in plan.members { member.language = "fr" }
  ledger = share_out(plan, opened(plan), 0, queues_of(plan), 0, [0, 0, 0], none)
  expect (ledger.interpretation.left, ledger.unused) == ((6 + 3) * 4, 0)
  expect ledger.allotted() == opened(plan).allotted() + (6 + 3) * (10 - 4)
}

test "in a huge plan too, the reserve covers the listed speakers and one more from each group" {
  plan = crowded_plan(143)
  expect plan.requests.size == 1_001
  expect opened(plan).interpretation.left == (6 + 3) * 10
}

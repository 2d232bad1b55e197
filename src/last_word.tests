// The rapporteur's last word, as a report shows it.
import ./helpers { after, order, remaining, waiting }
import ./plan { Plan, Replies }
import ./samples {
  asks, asks_last_word, even_plan, granted_reply, last_word, raised_hand, request, spoke, withdrew,
}
import ./sitting { Sitting }

// Each group has 180 seconds.
fn plan_where_ana_is_last() -> Plan {
  even_plan(540, [asks_last_word("Ana", 120), asks("Ben", 90), asks("Gus", 60)])
}

fn two_items() -> Plan {
  requests = [
    last_word("Ana", "One", 120),
    request("Ben", "One", 90),
    last_word("Ben", "Two", 60),
    request("Gus", "Two", 60),
  ]

  even_plan(1080, requests, items: 2)
}

test "each item may have one last word, and no more" {
  var plan = two_items()
  expect Sitting(plan) succeeds
  plan.requests[1].last_word = true
  expect Sitting(plan) fails :two_last_words("One")
}

test "one member can't have two last words on an item either" {
  var plan = two_items()
  plan.requests.push(last_word("Ben", "Two", 30))
  expect Sitting(plan) fails :two_last_words("Two")
}

test "a last word is listed at the end of its item" {
  var plan = plan_where_ana_is_last()
  expect order(after(plan, [])) == ["0: Ben 90", "90: Gus 60", "150: Ana 120"]
  expect remaining(after(plan, [])) == [180, 180, 180]

  plan.requests[0].last_word = false
  expect order(after(plan, [])) == ["0: Ana 120", "120: Ben 90", "210: Gus 60"]
}

test "so is a later item's" {
  report = after(two_items(), [])
  expect order(report) == ["0: Ben 90", "90: Ana 120"]
  expect order(report, ahead: 1) == ["210: Gus 60", "270: Ben 60"]
}

test "a member's ordinary speech is heard before their last word" {
  var plan = plan_where_ana_is_last()
  plan.requests[2] = asks("Ana", 60)
  expect order(after(plan, [])) == ["0: Ana 60", "60: Ben 90", "150: Ana 120"]

  report = after(plan, [spoke("Ana", 60)])
  expect order(report) == ["60: Ben 90", "150: Ana 120"] and remaining(report)[0] == 120
}

test "a last word follows the replies and the floor turns" {
  var plan = Plan { ..plan_where_ana_is_last(), length_seconds: 600 }
  plan.rules.replies = Replies { seconds: 60, per_item: 1, timing: :end_of_item }
  plan.rules.floor.per_item = 1
  events = [granted_reply("Ana"), raised_hand("Bob")]
  expect order(after(plan, events))
    == ["0: Ben 90", "90: Gus 60", "150: Ana 60 reply", "210: Bob 60 floor", "270: Ana 120"]

  report = after(plan, events + [spoke("Ana", 60)])
  expect order(report) == ["60: Ben 90", "150: Gus 60", "210: Bob 60 floor", "270: Ana 120"]
  expect remaining(report)[0] == 180
}

test "a last word is cut, waits or gets a floor turn like any request" {
  var plan = plan_where_ana_is_last()
  plan.requests.insert(0, asks("Abe", 100))
  expect order(after(plan, [])) == ["0: Abe 100", "100: Ben 90", "190: Gus 60", "250: Ana 80"]

  plan.requests[0].seconds = 150
  expect waiting(after(plan, [])) == ["Ana 120 lacks speaking_time"]

  plan.rules.floor.per_item = 2
  expect order(after(plan, [raised_hand("Bob")]))
    == ["0: Abe 150", "150: Ben 90", "240: Gus 60", "300: Ana 60 floor", "360: Bob 60 floor"]
}

test "a last word can be called out of order or withdrawn, and the item stays open" {
  heard = after(plan_where_ana_is_last(), [spoke("Ana", 120)])
  expect order(heard) == ["120: Ben 90", "210: Gus 60"] and remaining(heard)[0] == 60

  withdrawn = after(plan_where_ana_is_last(), [withdrew("Ana")])
  expect order(withdrawn) == ["0: Ben 90", "90: Gus 60"] and remaining(withdrawn)[0] == 180
}

test "a last word that's called first counts as its group's turn" {
  requests = [asks_last_word("Ana", 60), asks("Abe", 60), asks("Ben", 60), asks("Gus", 60)]
  plan = even_plan(540, requests)
  expect order(after(plan, [])) == ["0: Abe 60", "60: Ben 60", "120: Gus 60", "180: Ana 60"]
  expect order(after(plan, [spoke("Ana", 60)])) == ["60: Ben 60", "120: Gus 60", "180: Abe 60"]
}

test "a member's floor turn is heard before their last word" {
  var plan = even_plan(540, [asks_last_word("Ana", 180), asks("Ana", 90)])
  plan.rules.floor.per_item = 1
  expect order(after(plan, [])) == ["0: Ana 60 floor", "60: Ana 180"]

  report = after(plan, [spoke("Ana", 60)])
  expect order(report) == ["60: Ana 180"] and remaining(report) == [180, 150, 150]
}

test "the other speeches make way, so that no group speaks twice in a row" {
  var plan = even_plan(540, [asks_last_word("Gus", 60), asks("Gus", 30), asks("Abe", 60)])
  expect order(after(plan, [])) == ["0: Gus 30", "30: Abe 60", "90: Gus 60"]

  plan.requests = [asks_last_word("Ana", 60), asks("Abe", 60), asks("Ben", 60), asks("Bob", 60)]
  expect order(after(plan, [])) == ["0: Ben 60", "60: Abe 60", "120: Bob 60", "180: Ana 60"]
}

test "a withdrawal drops a member's other request before their last word" {
  var plan = plan_where_ana_is_last()
  plan.requests[2] = asks("Ana", 60)
  expect order(after(plan, [withdrew("Ana")])) == ["0: Ben 90", "90: Ana 120"]

  twice = after(plan, [withdrew("Ana"), withdrew("Ana")])
  expect order(twice) == ["0: Ben 90"] and remaining(twice)[0] == 180

  early = after(plan, [withdrew("Ana"), spoke("Ana", 120)])
  expect order(early) == ["120: Ben 90"] and remaining(early)[0] == 60
}

test "so it does with a request that waits, and a reply goes before either" {
  var plan = even_plan(540, [asks_last_word("Ana", 180), asks("Ana", 90)])
  plan.length_seconds += 60
  plan.rules.replies.per_item = 1
  for (withdrawals, left) in [(1, 1), (2, 0)] {
    report = after(plan, [granted_reply("Ana")] + List.filled(withdrawals, withdrew("Ana")))
    expect order(report) == ["0: Ana 180"] and waiting(report).size == left
  }
}

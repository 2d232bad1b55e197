// What time a closing or a yield to the house frees, and who gets it.
import ./helpers { after, times }
import ./plan { Plan, Replies }
import ./report { Report }
import ./samples { asks, even_plan, granted_reply, request, spoke, yielded }

// Each group has 120 seconds on each item, and closing One frees the 60 for its reply.
fn plan_with_reply(ana_on_two: Int = 120, ben_on_two: Int = 180) -> Plan {
  var plan = even_plan(600, groups: 2, items: 2)
  plan.rules.replies = Replies { seconds: 60, per_item: 1 }
  plan.requests = [
    request("Ana", "One", 120),
    request("Ben", "One", 120),
    request("Ana", "Two", ana_on_two),
    request("Ben", "Two", ben_on_two),
  ]

  plan
}

fn after_red_overruns_by_30(plan: Plan) -> Report {
  after(plan, [spoke("Ana", 150), spoke("Ben", 120), :closed])
}

test "a closing doesn't refund an overrun with time that another group needs" {
  expect times(after_red_overruns_by_30(plan_with_reply())) == ([90, 180], 0)
}

test "what the other groups don't need goes to the group that overran" {
  expect times(after_red_overruns_by_30(plan_with_reply(ben_on_two: 160))) == ([110, 160], 0)
}

test "a shortfall counts in the first round as far as it's more than the overrun" {
  expect times(after_red_overruns_by_30(plan_with_reply(ana_on_two: 140))) == ([110, 160], 0)
}

test "an overrun is taken off the whole shortfall, however little time is freed" {
  plan = plan_with_reply(ana_on_two: each(240, Int.max_value()))
  expect times(after(plan, [spoke("Ana", 180), spoke("Ben", 120), :closed])) == ([90, 150], 0)
}

test "a reply's overrun counts too" {
  var plan = plan_with_reply()
  plan.length_seconds = 720
  plan.rules.replies.per_item = 2
  events = [spoke("Ana", 120), spoke("Ben", 120), granted_reply("Ana"), spoke("Ana", 90), :closed]
  expect times(after(plan, events)) == ([90, 180], 0)
}

test "an overrun counts from the end of the turn, and not of the request" {
  var plan = plan_with_reply()
  plan.requests[0].seconds = 150
  expect times(after_red_overruns_by_30(plan)) == ([90, 180], 0)
}

test "an early finish doesn't reduce an overrun" {
  var plan = plan_with_reply(ana_on_two: 170)
  plan.requests[0].seconds = 60
  plan.requests.push(asks("Abe", 30))

  // Ana is 30 over and Abe is 20 under, which leaves Red 30 short on Two.
  events = [spoke("Ana", 90), spoke("Abe", 10), spoke("Ben", 120), :closed]
  expect times(after(plan, events)) == ([140, 180], 0)
}

// Red, Blue and Green each have 180 seconds on the only item.
fn plan_with_green(ben_asks: Int = 240) -> Plan {
  even_plan(540, [asks("Ana", 90), asks("Abe", 90), asks("Ben", ben_asks)])
}

test "a yield to the house doesn't refund an overrun with time that another group needs" {
  events = [spoke("Ana", 120), yielded("Green", 60)]
  expect times(after(plan_with_green(), events)) == ([60, 240, 120], 0)
}

test "a yielder gets nothing in the second round either" {
  events = [spoke("Ana", 120), yielded("Red", 30)]
  expect times(after(plan_with_green(ben_asks: 190), events)) == ([30, 190, 180], 20)
}

test "a yield to a named group can make up for its overrun, which still counts afterward" {
  refunded = [spoke("Ana", 120), yielded("Green", 30, to: "Red")]
  expect times(after(plan_with_green(), refunded)) == ([90, 180, 150], 0)

  short_again = refunded[..] + [yielded("Red", 30, to: "Green"), yielded("Green", 60)]
  expect times(after(plan_with_green(), short_again)) == ([60, 240, 120], 0)
}

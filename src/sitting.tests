import ./helpers { sitting_after }
import ./plan { Item, Replies, Timing }
import ./samples { granted_reply, request, sample_plan, spoke, withdrew, yielded }

// Each group's time on each item, for Green, Red and Blue.
fn Sitting.grid(self) -> List<List<Int>> { @ledger.accounts.map(account => account.by_item) }

fn opened_with(change: fn(edit Plan)) -> Sitting {
  var plan = sample_plan()
  change(edit plan)
  Sitting(plan)
}

test "each group gets its base allowance and a share by seats" {
  expect Sitting(sample_plan()).grid() == [[120, 120], [360, 360], [240, 240]]
}

test "weights divide the shares among the items, but not the base" {
  expect opened_with(plan => plan.agenda[0].weight = 3).grid()
    == [[150, 90], [510, 210], [330, 150]]
}

test "the base allowances have to fit" {
  expect opened_with(plan => plan.length_seconds = 360).grid() == [[60, 60], [60, 60], [60, 60]]
  expect opened_with(plan => plan.length_seconds = 359) fails :too_short
  expect opened_with(plan => plan.rules.base_seconds = Int.max_value()) fails :too_short
}

test "a plan needs a group and an item" {
  expect opened_with(plan => plan.groups = []) fails :no_groups
  expect opened_with(plan => plan.agenda = []) fails :no_items
}

test "a name is listed once" {
  expect opened_with(plan => plan.groups[0].name = "Red") fails :duplicate(:group, "Red")
  expect opened_with(plan => plan.agenda[1].title = "Budget") fails :duplicate(:item, "Budget")
  expect opened_with(plan => plan.members[0].name = "Bo") fails :duplicate(:member, "Bo")
}

test "a name that's used has to be listed" {
  expect opened_with(plan => plan.members[0].group = "Pink") fails :unknown(:group, "Pink")
  expect Sitting(sample_plan([request("Zoe", "Budget", 60)])) fails :unknown(:member, "Zoe")
  expect Sitting(sample_plan([request("Bo", "Trade", 60)])) fails :unknown(:item, "Trade")
}

test "time that a group doesn't need counts toward its next item, but not toward an earlier one" {
  later = Sitting(sample_plan([request("Gus", "Budget", 100), request("Gia", "Fisheries", 999)]))
  expect later.running_order()[1].calls[0].seconds() == 140
  expect Sitting(sample_plan([request("Gus", "Budget", 999)])).running_order()[0].calls[0].seconds()
    == 120
}

// Rosa and Gia have to wait at first, and Rui's speech is cut.
fn busy_plan() -> Plan {
  sample_plan([
    request("Rita", "Budget", 200),
    request("Rui", "Budget", 200),
    request("Rosa", "Budget", 200),
    request("Bea", "Budget", 240),
    request("Gus", "Budget", 120),
    request("Gia", "Budget", 120),
    request("Rita", "Fisheries", 360),
  ])
}

// Each remaining item's speakers and their seconds.
fn Sitting.turns(self) -> List<Text> {
  @running_order().map(sheet => {
    sheet.calls
      .map(call => "{@plan.members[call.speaker().member].name} {call.seconds()}")
      .join(", ")
  })
}

test "a speech that keeps to time leaves the rest of the list alone" {
  expect Sitting(busy_plan()).turns() == ["Rita 200, Bea 240, Gus 120, Rui 160", "Rita 360"]
  expect sitting_after(busy_plan(), [spoke("Rita", 200)]).turns()
    == ["Bea 240, Gus 120, Rui 160", "Rita 360"]
}

test "time that a speaker leaves goes to their own group's speakers" {
  expect sitting_after(busy_plan(), [spoke("Rita", 100)]).turns()[0]
    == "Bea 240, Rui 200, Gus 120, Rosa 60"
  expect sitting_after(busy_plan(), [withdrew("Rita")]).turns()[0]
    == "Rui 200, Bea 240, Gus 120, Rosa 160"
}

test "an overrun cuts the group's own speakers, on this item and then the next" {
  expect sitting_after(busy_plan(), [spoke("Rita", 260)]).turns()
    == ["Bea 240, Gus 120, Rui 100", "Rita 360"]
  expect sitting_after(busy_plan(), [spoke("Rita", 400)]).turns()
    == ["Bea 240, Gus 120", "Rita 320"]
}

test "other groups pay only for what the group couldn't" {
  expect sitting_after(busy_plan(), [spoke("Rita", 720)]).turns() == ["Bea 240, Gus 120", ""]
  expect sitting_after(busy_plan(), [spoke("Rita", 750)]).turns() == ["Bea 220, Gus 110", ""]
}

test "a speech can't run past the end of the sitting" {
  expect sitting_after(busy_plan(), [spoke("Rita", 1440)]).ledger.left() == 0
  expect sitting_after(busy_plan(), [spoke("Rita", 1441)]) fails :past_the_end(1440)
}

test "only someone with a turn can speak, though out of order" {
  expect sitting_after(busy_plan(), [spoke("Gus", 120)]).turns()[0] == "Rita 200, Bea 240, Rui 160"
  expect sitting_after(busy_plan(), [spoke("Rosa", 1)]) fails :no_turn("Rosa")
  expect sitting_after(busy_plan(), [spoke("Rita", 1), spoke("Rita", 1)]) fails :no_turn("Rita")
  expect sitting_after(busy_plan(), [spoke("Zoe", 1)]) fails :unknown_member("Zoe")
}

test "someone who's waiting can withdraw" {
  expect sitting_after(busy_plan(), [withdrew("Rosa")]).running_order()[0].waiting.size == 1
  expect sitting_after(busy_plan(), [withdrew("Bo")]) fails :no_request("Bo")
}

test "closing an item drops its requests, and each group keeps its time" {
  sitting = sitting_after(busy_plan(), [spoke("Rita", 200), :closed])
  expect sitting.grid() == [[0, 240], [0, 520], [0, 480]]
  expect sitting.turns() == ["Rita 360"]
  expect sitting_after(busy_plan(), [:closed, spoke("Bea", 1)]) fails :no_turn("Bea")
}

test "each item's list starts with the largest group" {
  plan = sample_plan([
    request("Rita", "Budget", 60),
    request("Bo", "Fisheries", 60),
    request("Rui", "Fisheries", 60),
  ])

  expect sitting_after(plan, [spoke("Rita", 60), :closed]).turns() == ["Rui 60, Bo 60"]
}

test "closing the last item ends the sitting" {
  sitting = sitting_after(busy_plan(), [spoke("Rita", 200), :closed, :closed])
  expect sitting.is_over() and sitting.turns().is_empty() and sitting.ledger.unused == 1240
  expect sitting_after(busy_plan(), [:closed, :closed, :closed]) fails :sitting_is_over
}

test "a group can yield to another" {
  sitting = sitting_after(busy_plan(), [yielded("Blue", 100, to: "Green")])
  expect sitting.grid() == [[220, 120], [360, 360], [140, 240]]
  expect sitting.turns()[0] == "Rita 200, Bea 140, Gus 120, Rui 160, Gia 100"
}

test "time that's yielded to the house is shared by seats among the other groups that are short" {
  expect sitting_after(busy_plan(), [yielded("Blue", 120)]).ledger.time_on(0) == [140, 460, 120]
  expect sitting_after(busy_plan(), [yielded("Green", 120)]).ledger.time_on(0) == [0, 480, 240]
}

test "what nobody needs is unused, until a later item needs it" {
  plan = sample_plan([request("Gus", "Budget", 150), request("Bo", "Fisheries", 600)])
  expect sitting_after(plan, [yielded("Red", 360)]).ledger.unused == 330
  next = sitting_after(plan, [yielded("Red", 360), :closed])
  expect next.turns() == ["Bo 600"] and next.ledger.unused == 210
}

test "a group can yield only what it has on this item, to another group" {
  expect sitting_after(busy_plan(), [yielded("Blue", 241)]) fails :yields_too_much(240)
  expect sitting_after(busy_plan(), [yielded("Blue", 1, to: "Blue")]) fails :yields_to_itself
  expect sitting_after(busy_plan(), [yielded("Blue", 1, to: "Pink")]) fails :unknown_group("Pink")
  expect sitting_after(busy_plan(), [yielded("Pink", 1)]) fails :unknown_group("Pink")
}

// The groups' time is as in `busy_plan`. Rita is interpreted for 10 seconds, and Gus for 4.
fn interpreted_plan(reserve: Int) -> Plan {
  var plan = busy_plan()
  plan.length_seconds += reserve
  plan.rules.interpretation.reserve_seconds = reserve
  plan.rules.interpretation.delay_seconds = Map.of_pairs([("mt", 10), ("fr", 4)])
  plan.members[0].language = "mt"
  plan.members[5].language = "fr"
  plan
}

test "a member's language has to be listed" {
  expect opened_with(plan => plan.members[0].language = "mt") fails :unknown(:language, "mt")
}

test "the reserve for interpretation has to fit" {
  expect opened_with(plan => plan.rules.interpretation.reserve_seconds = 1081) fails :too_short
}

test "the reserve pays for interpretation, and the group doesn't" {
  sitting = sitting_after(interpreted_plan(24), [spoke("Rita", 200)])
  expect sitting.grid() == sitting_after(busy_plan(), [spoke("Rita", 200)]).grid()
  expect (sitting.ledger.interpretation.left, sitting.ledger.elapsed()) == (14, 210)
}

test "a speaker who can't be interpreted waits, from the end of the agenda" {
  sitting = Sitting(interpreted_plan(23))
  expect sitting.turns() == ["Rita 200, Bea 240, Gus 120, Rui 160", ""]
  expect sitting.running_order()[1].waiting[0].lack == :interpretation_time
}

test "an overrun can't take the time for its own interpretation" {
  expect sitting_after(interpreted_plan(24), [spoke("Rita", 1454)]).ledger.left() == 0
  expect sitting_after(interpreted_plan(24), [spoke("Rita", 1455)]) fails :past_the_end(1454)
}

// The groups' time is as in `busy_plan`, and each item allows two replies of 30 seconds.
fn plan_with_replies(timing: Timing = :next) -> Plan {
  var plan = busy_plan()
  plan.length_seconds += 120
  plan.rules.replies = Replies { seconds: 30, per_item: 2, timing }
  plan
}

test "the reserve for replies has to fit" {
  per_item = each(10, Int.max_value())
  expect opened_with(plan => plan.rules.replies.per_item = per_item) fails :too_short
}

test "replies are heard next, or at the end of the item, in the order they were granted" {
  events = [spoke("Rita", 200), granted_reply("Gia"), granted_reply("Bo")]
  expect sitting_after(plan_with_replies(), events).turns()[0]
    == "Gia 30, Bo 30, Bea 240, Gus 120, Rui 160"
  expect sitting_after(plan_with_replies(:end_of_item), events).turns()[0]
    == "Bea 240, Gus 120, Rui 160, Gia 30, Bo 30"
}

test "a reply costs its group nothing, unless it overruns" {
  kept = sitting_after(plan_with_replies(), [granted_reply("Bo"), spoke("Bo", 30)])
  expect kept.grid() == Sitting(busy_plan()).grid() and kept.ledger.replies.left == 90
  overran = sitting_after(plan_with_replies(), [granted_reply("Bo"), spoke("Bo", 45)])
  expect overran.ledger.time_on(0) == [120, 360, 225] and overran.ledger.replies.left == 90
}

test "someone with both a speech and a reply gives whichever is listed first" {
  events = [granted_reply("Gus"), spoke("Gus", 20)]
  expect sitting_after(plan_with_replies(), events).ledger.replies.spent == 20
  expect sitting_after(plan_with_replies(:end_of_item), events).ledger.replies.spent == 0
}

test "an item allows only so many replies, not counting any that were withdrawn" {
  reply = granted_reply("Bo")
  expect sitting_after(busy_plan(), [reply]) fails :no_replies_left

  plan = plan_with_replies()
  expect sitting_after(plan, [reply, spoke("Bo", 1), reply, reply]) fails :no_replies_left
  expect sitting_after(plan, [reply, reply, withdrew("Bo"), reply, :closed, reply]).turns()
    == ["Bo 30, Rita 360"]
}

test "reply time that an item didn't need is given back when it closes" {
  sitting = sitting_after(plan_with_replies(), [granted_reply("Bo"), spoke("Bo", 20), :closed])
  expect (sitting.ledger.replies.left, sitting.ledger.unused) == (60, 40)
}

test "a reply waits if an overrun has taken its reserve" {
  sitting = sitting_after(plan_with_replies(), [spoke("Rita", 1440 + 91), granted_reply("Bo")])
  expect sitting.turns() == ["", ""]
  expect sitting.running_order()[0].waiting[0].bid.kind == :reply
}

// On each of four items, the groups' time is as in `sample_plan`, and one reply of 30 seconds is
// allowed.
fn long_plan() -> Plan {
  var plan = sample_plan([request("Gus", "Budget", 100), request("Rita", "Fisheries", 300)])
  plan.agenda += [Item { title: "Trade" }, Item { title: "Health" }]
  plan.length_seconds = 4 * (720 + 30)
  plan.rules.replies = Replies { seconds: 30, per_item: 1 }
  plan
}

test "time carries over from one item to the next, and no further" {
  first = [spoke("Gus", 100), :closed]
  expect sitting_after(long_plan(), first).grid()
    == [[0, 140, 120, 120], [0, 720, 360, 360], [0, 480, 240, 240]]
  expect sitting_after(long_plan(), first + [spoke("Rita", 300), :closed]).grid()
    == [[0, 0, 260, 120], [0, 0, 780, 360], [0, 0, 720, 240]]
}

test "an overrun on a middle item empties the nearest items first" {
  expect sitting_after(long_plan(), [:closed, spoke("Rita", 720 + 100)]).grid()[1]
    == [0, 0, 260, 360]

  // Red's 1440 seconds and the 30 that are unused leave 900 for the other groups to pay.
  expect sitting_after(long_plan(), [:closed, spoke("Rita", 1440 + 30 + 900)]).grid()
    == [[0, 0, 60, 120], [0, 0, 0, 0], [0, 0, 120, 240]]
}

test "each closing leaves the reply time for the items that remain" {
  var sitting = sitting_after(long_plan(), [:closed, granted_reply("Bo"), spoke("Bo", 20)])
  for expected in [(60, 40), (30, 70), (0, 2980)] {
    sitting.apply(:closed)
    expect (sitting.ledger.replies.left, sitting.ledger.unused) == expected
  }
}

test "if brief speeches need more interpretation than there's time for, the last one waits" {
  var plan = sample_plan(List.filled(67, request("Rita", "Budget", 1)))
  plan.length_seconds = 360 + 600
  plan.rules.interpretation.delay_seconds["mt"] = 9
  plan.members[0].language = "mt"
  for edit asked in plan.requests[60..] { asked.item = "Fisheries" }
  sitting = Sitting(plan)
  expect sitting.grid() == [[60, 60], [60, 60], [60, 60]]
  expect sitting.running_order().map(sheet => sheet.waiting.map(wait => wait.lack))
    == [[], [:interpretation_time]]
}

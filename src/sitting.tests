import ./samples { request, sample_plan }

// Each group's time on each item, for Green, Red and Blue.
fn Sitting.grid(self) -> List<List<Int>> { @ledger.accounts.map(account => account.by_item) }

fn opened_with(change: fn(edit Plan)) -> Sitting {
  var plan = sample_plan()
  change(edit plan)
  Sitting(plan)
}

test "each group gets its base allowance and a share by seats" {
  expect Sitting(sample_plan()).grid() == [[120, 120], [360, 360], [240, 240]]
}

test "weights divide the shares among the items, but not the base" {
  expect opened_with(plan => plan.agenda[0].weight = 3).grid()
    == [[150, 90], [510, 210], [330, 150]]
}

test "the base allowances have to fit" {
  expect opened_with(plan => plan.length_seconds = 360).grid() == [[60, 60], [60, 60], [60, 60]]
  expect opened_with(plan => plan.length_seconds = 359) fails :too_short
  expect opened_with(plan => plan.rules.base_seconds = Int.max_value()) fails :too_short
}

test "a plan needs a group and an item" {
  expect opened_with(plan => plan.groups = []) fails :no_groups
  expect opened_with(plan => plan.agenda = []) fails :no_items
}

test "a name is listed once" {
  expect opened_with(plan => plan.groups[0].name = "Red") fails :duplicate(:group, "Red")
  expect opened_with(plan => plan.agenda[1].title = "Budget") fails :duplicate(:item, "Budget")
  expect opened_with(plan => plan.members[0].name = "Bo") fails :duplicate(:member, "Bo")
}

test "a name that's used has to be listed" {
  expect opened_with(plan => plan.members[0].group = "Pink") fails :unknown(:group, "Pink")
  expect Sitting(sample_plan([request("Zoe", "Budget", 60)])) fails :unknown(:member, "Zoe")
  expect Sitting(sample_plan([request("Bo", "Trade", 60)])) fails :unknown(:item, "Trade")
}

test "time that a group doesn't need counts toward its next item, but not toward an earlier one" {
  later = Sitting(sample_plan([request("Gus", "Budget", 100), request("Gia", "Fisheries", 999)]))
  expect later.lineups()[1].slots[0].seconds == 140
  expect Sitting(sample_plan([request("Gus", "Budget", 999)])).lineups()[0].slots[0].seconds == 120
}

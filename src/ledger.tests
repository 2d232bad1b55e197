// Three groups and two items, with 20 seconds for interpretation, 30 for replies and 50 unused.
fn sample() -> Ledger { Ledger(700, [[100, 100], [200, 100], [50, 50]], 20, 30) }

fn Ledger.grid(self) -> List<List<Int>> { @accounts.map(account => account.by_item) }

fn charged(seconds: Seconds) -> Ledger {
  var ledger = sample()
  ledger.charge(0, seconds)
  ledger
}

test "a new ledger accounts for every second" {
  ledger = sample()
  expect (ledger.allotted(), ledger.reserved(), ledger.unused) == (600, 50, 50)
  expect (ledger.elapsed(), ledger.left()) == (0, 700)
}

test "an overrun takes the group's later items first" {
  expect charged(130).grid() == [[0, 70], [200, 100], [50, 50]]
  expect charged(200).unused == 50
}

test "then it takes unused time" {
  expect charged(240).grid() == [[0, 0], [200, 100], [50, 50]]
  expect charged(240).unused == 10
}

test "then it takes from the other groups, in proportion to what they have left" {
  expect charged(290).grid() == [[0, 0], [170, 100], [40, 50]]
  expect charged(650).grid() == [[0, 0], [0, 0], [0, 0]]
  expect charged(650).reserved() == 50
}

test "last it takes the reserves, replies before interpretation" {
  expect (charged(685).replies.left, charged(685).interpretation.left) == (0, 15)
  expect (charged(700).elapsed(), charged(700).left()) == (700, 0)
}

test "a group's time carries over to its own next item" {
  var ledger = charged(30)
  ledger.carry_over(0)
  expect ledger.grid() == [[0, 170], [0, 300], [0, 100]]
}

test "at the end, what wasn't spent is unused" {
  var ledger = charged(30)
  ledger.adjourn()
  expect (ledger.allotted(), ledger.reserved(), ledger.unused) == (30, 0, 670)
}

test "interpretation is paid from its reserve, and then from unused time" {
  var ledger = sample()
  ledger.interpret(25)
  expect ledger.interpretation == Reserve { spent: 25, left: 0 } and ledger.unused == 45
}

test "a floor turn is paid from each group's last item backwards, and booked to its own" {
  var ledger = sample()
  ledger.settle(Bill { house_delay: 25, unused: 10, by_group: [120, 15, 0] }, 0, 140)
  expect ledger.grid() == [[80, 0], [200, 85], [50, 50]]
  expect ledger.accounts.map(account => account.spent) == [140, 0, 0]
  expect ledger.interpretation == Reserve { spent: 30, left: 0 } and ledger.unused == 35
}

import ./roster { Bid, BidKind }
import ./slots { Slot }

// Three groups and two items, with 20 seconds for interpretation, 30 for replies and 50 unused.
fn sample() -> Ledger { Ledger(700, [[100, 100], [200, 100], [50, 50]], 20, 30) }

fn listed(group: Size, seconds: Int, delay: Seconds, kind: BidKind) -> Lineup {
  bid = Bid { speaker: Speaker { member: 0, group, delay }, seconds, kind }
  Lineup { slots: [Slot { bid, position: 0, seconds }] }
}

test "spare time is what the listed speeches and replies leave, on all items" {
  lineups = [listed(0, 30, 4, :reply), listed(0, 60, 5, :ordinary), listed(0, 90, 6, :ordinary)]
  expect Spare(sample(), lineups, 0) == Spare { by_group: [50, 300, 100], house: 55, unused: 50 }
  expect Spare(sample(), lineups, 25) == Spare { by_group: [50, 300, 100], house: 30, unused: 30 }
  expect Spare(sample(), lineups, 99) == Spare { by_group: [50, 300, 100], house: 0, unused: 0 }
}

fn some_spare() -> Spare { Spare { by_group: [40, 30, 10], house: 25, unused: 15 } }
fn speaker_with(delay: Seconds) -> Speaker { Speaker { member: 0, group: 0, delay } }

fn bill_for(delay: Seconds, seconds: Seconds) -> (Int, Int, List<Int>) {
  var spare = some_spare()
  bill = spare.pay(speaker_with(delay), seconds)
  (bill.house_delay, bill.unused, bill.by_group)
}

test "a delay comes from the house and then the other groups, and never from the speaker's" {
  expect bill_for(25, 1) == (25, 0, [1, 0, 0])
  expect bill_for(45, 1) == (25, 0, [1, 15, 5])
  expect some_spare().can_pay(speaker_with(65), 40)
  expect not some_spare().can_pay(speaker_with(66), 1)
}

test "the seconds come from the group, then unused time, then the others, and never the reserve" {
  expect bill_for(0, 50) == (0, 10, [40, 0, 0])
  expect bill_for(0, 75) == (0, 15, [40, 15, 5])
  expect bill_for(20, 65) == (20, 5, [40, 15, 5])
  expect some_spare().can_pay(speaker_with(0), 95)
  expect not some_spare().can_pay(speaker_with(0), 96)
}

test "the delay and the seconds each have their own odd seconds" {
  var spare = Spare { by_group: [0, 10, 30], house: 0, unused: 0 }
  expect spare.pay(speaker_with(1), 1).by_group == [0, 0, 2]
}

test "unused time that one floor turn has taken can't pay for the next" {
  var spare = some_spare()
  _ = spare.pay(speaker_with(0), 50)
  expect spare == Spare { by_group: [0, 30, 10], house: 15, unused: 5 }
  _ = spare.pay(speaker_with(12), 1)
  expect spare == Spare { by_group: [0, 30, 10], house: 2, unused: 2 }
}

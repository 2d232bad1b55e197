import ./roster { Bid, Speaker }

// Group 0 is the smallest, and group 1 the largest.
const seats = [10, 50, 30, 30]

type Group = Int where 0 <= it < 4

fn slots_of(groups: [Int]) -> List<Slot> {
  List.filled_by(groups.size, position => Slot {
    bid: Bid { speaker: Speaker { member: position, group: groups[position] }, seconds: 60 },
    position,
    seconds: 60,
  })
}

fn order(groups: [Int], after: Size? = none, closer: Size? = none) -> List<Int> {
  var rotation = Rotation(seats)
  if after is some(group) { rotation.record_speech(group) }
  rotation.alternate(slots_of(groups), closer).map(slot => Int(slot.bid.speaker.group))
}

test "groups take turns, from the largest down" {
  expect order([0, 0, 3, 3, 2, 2, 1, 1]) == [1, 2, 3, 0, 1, 2, 3, 0]
  expect order([]).is_empty()
}

test "the turn passes on from the group that just spoke" {
  expect order([0, 1, 2], after: 1) == [2, 0, 1]
}

test "a group with most of the speakers takes every other turn" {
  expect order([1, 1, 1, 1, 0, 2, 3]) == [1, 2, 1, 3, 1, 0, 1]
  expect order([0, 0, 1]) == [0, 1, 0]
}

test "the group with the last word goes early, but only if it would otherwise speak twice in a row" {
  expect order([1, 0], closer: 0) == [0, 1]
  expect order([1, 2, 0], closer: 0) == [1, 0, 2]
  expect order([1, 2, 0], closer: 2) == [1, 2, 0]
}

test "a group's own speakers keep their order" (groups: List<Group>, group: Group) {
  ordered = Rotation(seats).alternate(slots_of(groups.map(each => Int(each))))
  own = ordered.filter(slot => slot.bid.speaker.group == group)
  expect own.map(slot => slot.position).is_sorted()
}

fn repeats(groups: [Int], after: Size?, closer: Size?) -> Int {
  var count = 0, previous = after
  for group in groups {
    if previous == group { count += 1 }
    previous = group
  }

  if closer is not none and previous == closer { count + 1 } else { count }
}

// Tries every order.
fn fewest_repeats(counts: [Int], after: Size?, closer: Size?) -> Int {
  var outcomes = List<Int>()
  for group, count in counts {
    if count == 0 { continue }
    var rest = copy counts
    rest[group] -= 1
    outcomes.push(fewest_repeats(rest, group, closer) + (if after == group { 1 } else { 0 }))
  }

  outcomes.min() else repeats([], after, closer)
}

test "no other order has fewer speeches in a row from one group" {
  counts = [each(0..=4), each(0..=3), each(0..=2), each(0..=1)]
  after: Size? = each(none, 0, 1, 2)
  closer: Size? = each(none, 0, 1, 2, 3)
  var groups = List<Int>()
  for group, count in counts { groups.grow_by(count, group) }
  expect repeats(order(groups, after, closer), after, closer)
    == fewest_repeats(counts, after, closer)
}

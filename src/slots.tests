import ./roster { Speaker }

fn bid(group: Size, seconds: Positive) -> Bid {
  Bid { speaker: Speaker { member: 0, group }, seconds }
}

// Each slot's position and seconds, when no speech may be cut to less than 60.
fn filled(queue: [Bid], by_group: [Int]) -> List<(Int, Int)> {
  var funds = Funds { by_group }
  fill(queue, edit funds, 60).slots.map(slot => (Int(slot.position), Int(slot.seconds)))
}

test "each group serves its own requests in order, and cuts the last" {
  expect filled([bid(0, 120), bid(1, 90), bid(0, 120), bid(0, 120)], [180, 500])
    == [(0, 120), (1, 90), (2, 60)]
}

test "a speech waits rather than be cut too short" {
  expect filled([bid(0, 120), bid(0, 120)], [179]) == [(0, 120)]
}

test "a brief request is heard if all of it fits" {
  expect filled([bid(0, 120), bid(0, 31), bid(0, 30)], [30]) == [(2, 30)]
}

import ./ledger { Ledger }
import ./roster { Purpose, Speaker }

// Hands out up to `most` turns of 60 from 200 unused seconds, and returns each one's position and
// seconds. A request is given by its group, its seconds and its purpose.
fn turns(
  asked: [(Size, Positive, Purpose)],
  most: Count = 9,
  counts: [Int] = [0, 0],
  seats: [Int] = [1, 1],
) -> List<(Int, Int)> {
  var waiting = List<Wait>()
  for position, (group, seconds, purpose) in asked {
    bid = Bid { speaker: Speaker { member: position, group }, seconds, purpose }
    waiting.push(Wait { bid, position, lack: :speaking_time })
  }

  spare = Spare(Ledger(200, [[0], [0]], 0, 0), [], 0)
  hand_out(candidates(waiting, 60), most, spare, counts, seats)
    .map(turn => (Int(turn.position), Int(turn.seconds)))
}

test "a turn is as long as the rules say, or the request if that's less, and a reply gets none" {
  expect turns([(0, 30, :reply), (0, 90, :speech), (0, 45, :speech)]) == [(1, 60), (2, 45)]
}

test "each turn goes to the group that's had least, and on a tie to the first" {
  asked: List<(Size, Positive, Purpose)> = [
    (1, 60, :speech),
    (1, 60, :floor),
    (0, 20, :speech),
    (0, 60, :floor),
  ]
  expect turns(asked) == [(2, 20), (0, 60), (3, 60), (1, 60)]
  expect turns(asked, most: 2, counts: [61, 0]) == [(0, 60), (1, 60)]
}

test "counts per seat are compared exactly" {
  asked: List<(Size, Positive, Purpose)> = [(0, 1, :speech), (1, 1, :speech)]
  huge = Int.max_value()
  expect turns(asked, 1, [huge - 2, huge - 3], [huge - 1, huge - 2]) == [(1, 1)]
  expect turns(asked, 1, [2, 1], [huge - 1, huge / 2]) == [(0, 1)]
}

test "a turn is never cut, and a briefer one can pass it" {
  expect turns(List.filled(4, (Size(0), Positive(60), Purpose.speech)) + [(0, 20, :speech)])
    == [(0, 60), (1, 60), (2, 60), (4, 20)]
}

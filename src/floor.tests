import ./ledger { Ledger }
import ./roster { BidKind }

// A group, and the seconds and kind of its bid.
type Asked = (Size, Positive, BidKind)

// Hands out up to `most` turns of 60 from 200 unused seconds, and returns each one's origin and
// seconds. A hand is given by its group.
fn turns(
  asked: [Asked],
  hands: [Size] = [],
  most: Count = 9,
  counts: [Int] = [0, 0],
  seats: [Int] = [1, 1],
) -> List<(Origin, Int)> {
  var waiting = List<Wait>()
  for position, (group, seconds, kind) in asked {
    bid = Bid { speaker: Speaker { member: position, group }, seconds, kind }
    waiting.push(Wait { bid, position, lack: :speaking_time })
  }

  wanted = candidates(waiting, hands.map(group => Speaker { member: asked.size, group }), 60)
  spare = Spare(Ledger(200, [[0], [0]], 0, 0), [], 0)
  hand_out(wanted, most, spare, counts, seats).map(turn => (turn.origin, Int(turn.seconds)))
}

test "a turn is as long as the rules say, or the request if that's less, and a reply gets none" {
  expect turns([(0, 30, :reply), (0, 90, :ordinary), (0, 45, :ordinary)])
    == [(:request(1), 60), (:request(2), 45)]
}

test "each turn goes to the group that's had least, and on a tie to the first" {
  asked: List<Asked> = [(1, 60, :ordinary), (0, 20, :ordinary)]
  expect turns(asked, hands: [1, 0])
    == [(:request(1), 20), (:request(0), 60), (:hand(1), 60), (:hand(0), 60)]
  expect turns(asked, hands: [1, 0], most: 2, counts: [61, 0])
    == [(:request(0), 60), (:hand(0), 60)]
}

test "counts per seat are compared exactly" {
  asked: List<Asked> = [(0, 1, :ordinary), (1, 1, :ordinary)]
  huge = Int.max_value()
  expect turns(asked, [], 1, [huge - 2, huge - 3], [huge - 1, huge - 2]) == [(:request(1), 1)]
  expect turns(asked, [], 1, [2, 1], [huge - 1, huge / 2]) == [(:request(0), 1)]
}

test "a turn is never cut, and a briefer one can pass it" {
  expect turns(List.filled(4, (Size(0), Positive(60), BidKind.ordinary)) + [(0, 20, :ordinary)])
    == [(:request(0), 60), (:request(1), 60), (:request(2), 60), (:request(4), 20)]
}

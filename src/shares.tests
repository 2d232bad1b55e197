test "odd seconds go to the largest remainder, and then to the first" {
  expect split(10, [1, 2]) == [3, 7]
  expect split(100, [1, 1, 1]) == [34, 33, 33]
  expect split(5, [0, 1]) == [0, 5]
}

test "the largest numbers split without overflow" {
  most = Int.max_value()
  expect split(most, [most, most]) == [most / 2 + 1, most / 2]
}

test "each group gets the base on each item, and the rest by seats and weights" {
  expect allot(60, 1200, [30, 10], [2, 1]) == [[660, 360], [260, 160]]
}

test "rounding doesn't favor the same group on every item" {
  expect allot(0, 4, [1, 1], [1, 1, 1, 1]).map(by_item => by_item.sum()) == [2, 2]
}

test "what one group doesn't need goes to the others" {
  expect split_up_to(90, [50, 30, 10], [99, 99, 99]) == [50, 30, 10]
  expect split_up_to(90, [50, 30, 10], [10, 99, 99]) == [10, 60, 20]
  expect split_up_to(90, [50, 30, 10], [10, 0, 20]) == [10, 0, 20]
}

test "the second round is shared by seats too, among the needs that the first left" {
  expect split_in_two_rounds(90, [50, 30, 10], [10, 99, 99], [0, 99, 99]) == [10, 60, 20]
  expect split_in_two_rounds(90, [50, 30, 10], [10, 99, 99], [0, 99, 59]) == [10, 30, 50]
  expect split_in_two_rounds(90, [50, 30, 10], [10, 20, 30], [99, 99, 0]) == [10, 20, 30]
}

// Divides seconds in proportion to seats or weights, without losing any to rounding.
import decimal

pub type Seconds = Int where it >= 0

// Says that `share` is less than a second away from `total * weight / whole`.
pub spec fn is_proportional(share: Int, total: Int, weight: Int, whole: Int) -> Bool {
  (share - 1) * whole < total * weight < (share + 1) * whole
}

// Odd seconds go to the largest remainders, and on a tie to whoever comes first.
pub fn split(total: Seconds, weights: [Int]) -> List<Int> {
  claim result.size == weights.size and result.sum() == total
  claim every share in result { share >= 0 }
  claim every at, share in result { is_proportional(share, total, weights[at], weights.sum()) }

  decimal.split_by_weights(total, weights) else panic("no weight is negative, and one is positive")
}

// Says that what `by_item` has beyond `base` on each item is divided by `weights`.
pub spec fn follows_weights(by_item: [Int], base: Int, weights: [Int]) -> Bool {
  by_item.size == weights.size and every item, seconds in by_item {
    is_proportional(
      seconds - base,
      by_item.sum() - base * weights.size,
      weights[item],
      weights.sum(),
    )
  }
}

// Returns each group's seconds on each item: `base`, and a part of `shared`.
//
// Splitting by seats first means that a group's total is rounded once, and not once for each item.
pub fn allot(base: Seconds, shared: Seconds, seats: [Int], weights: [Int]) -> List<List<Int>> {
  claim result.size == seats.size
  claim every by_item in result { by_item.size == weights.size }
  claim every by_item in result {
    every seconds in by_item { seconds >= base }
  }

  claim every group, by_item in result {
    is_proportional(by_item.sum() - base * weights.size, shared, seats[group], seats.sum())
  }

  claim every by_item in result { follows_weights(by_item, base, weights) }
  claim result.sum(by_item => by_item.sum()) == shared + base * weights.size * seats.size

  split(shared, seats).map(share => spread(base, share, weights))
}

fn spread(base: Seconds, share: Seconds, weights: [Int]) -> List<Int> {
  claim result.size == weights.size and result.sum() == share + base * weights.size
  claim every seconds in result { seconds >= base }
  claim follows_weights(result, base, weights)

  split(share, weights).map(part => base + part)
}

// The seats of the groups that need something.
pub spec fn seats_in_need(seats: [Int], needs: [Int]) -> Int {
  range_list(0, needs.size).sum(group => if needs[group] > 0 { seats[group] } else { 0 })
}

// Splits `pool` by seats, but gives no group more than it needs. What a group can't use is split
// again among the rest.
fn split_up_to(pool: Seconds, seats: [Int], needs: [i128]) -> List<Int> {
  require needs.all(need => need >= 0)
  proved require seats.size == needs.size and seats.all(count => count >= 1)

  claim result.size == needs.size
  claim every group, share in result { 0 <= share <= needs[group] }
  claim result.sum() == pool or result.sum() < pool and result == needs

  // A group that's left in need has at least its share by seats, to within a second.
  claim every group, share in result {
    share == needs[group] or (share + 1) * seats_in_need(seats, needs) > pool * seats[group]
  }

  spec whole = seats_in_need(seats, needs)
  spec var is_first = true
  var given = List.filled(needs.size, 0), left = pool
  while left > 0 and not are_met(needs, given) {
    invariant left >= 0 and given.sum() + left == pool
    invariant if is_first { left == pool and given.all(share => share == 0) }
    invariant is_first or every group, share in given {
      share == needs[group] or (share + 1) * whole > pool * seats[group]
    }

    weights = List.filled_by(needs.size, group => {
      if given[group] < needs[group] { seats[group] } else { 0 }
    })

    // The first round's offers are the shares by seats, and later rounds only add to them.
    prove if is_first { weights.sum() == whole }
    for group, offer in split(left, weights) {
      taken = Int(min(offer, needs[group] - given[group]))
      given[group] += taken
      left -= taken
    }

    spec is_first = false
  }

  given
}

fn are_met(needs: [i128], given: [Int]) -> Bool { needs == given.map(share => i128(share)) }

// Says that `share` meets the group's need, or is at least its share of `pool` by seats among those
// in need, to within a second.
spec fn has_its_part(group: Int, share: Int, pool: Int, seats: [Int], needs: [Int]) -> Bool {
  share >= needs[group] or (share + 1) * seats_in_need(seats, needs) > pool * seats[group]
}

// Says that the groups' needs beyond their overruns had first call on `pool`, and that the rest of
// their needs shared what that left.
pub spec fn follows_rounds(
  given: [Int],
  pool: Int,
  seats: [Int],
  needs: [Int],
  overruns: [Int],
) -> Bool {
  first = range_list(0, needs.size).map(group => max(needs[group] - overruns[group], 0))
  rest = range_list(0, needs.size).map(group => min(needs[group], overruns[group]))
  every group, share in given {
    has_its_part(group, share, pool, seats, first)
      and (pool <= first.sum()
        or has_its_part(group, share - first[group], pool - first.sum(), seats, rest))
  }
}

// In the first round, each group's need counts for less by its overrun. What's left of `pool` then
// goes to the rest of the needs.
pub fn split_in_two_rounds(
  pool: Seconds,
  seats: [Int],
  needs: [i128],
  overruns: [Int],
) -> List<Int> {
  require needs.all(need => need >= 0) and overruns.all(overrun => overrun >= 0)
  proved require seats.size == needs.size and overruns.size == needs.size
  proved require seats.all(count => count >= 1)

  claim result.size == needs.size
  claim every group, share in result { 0 <= share <= needs[group] }
  claim result.sum() == pool or result.sum() < pool and result == needs
  claim follows_rounds(result, pool, seats, needs, overruns)
  claim (every group, share in result { share <= max(needs[group] - overruns[group], 0) })
    or every group, share in result { needs[group] - share <= overruns[group] }

  beyond_overruns = List.filled_by(needs.size, group => max(needs[group] - overruns[group], 0))
  first = split_up_to(pool, seats, beyond_overruns)
  rest = List.filled_by(needs.size, group => needs[group] - first[group])
  second = split_up_to(pool - first.sum(), seats, rest)
  List.filled_by(needs.size, group => first[group] + second[group])
}

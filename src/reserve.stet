// Sizes the reserve for interpretation. It has to cover every reply that can still be granted, the
// speakers who are listed, and one more from each group.
import ./ledger { Ledger }
import ./plan { Count, Plan }
import ./roster { Bid }
import ./shares { Seconds }
import ./slots

// In a plan with more requests, it's too slow to try each number of speakers in turn.
const most_requests_for_counting = 1_000

// Returns how much of `pool` to reserve, which is never less than `kept`. `delays` has one for each
// bid, and `listed_with` tells how many speakers a reserve of some size leaves time for.
pub fn choose_size(
  plan: Plan,
  pool: Seconds,
  kept: Seconds,
  delays: [Int],
  replies: Count,
  listed_with: fn(Seconds) -> Size,
) -> Seconds {
  require kept <= pool
  spec longest = plan.longest_delay()

  claim kept <= result <= pool
  claim if delays.all(delay => delay == longest) {
    min(longest * (replies + min(plan.groups.size, delays.size)), pool)
      <= result
      <= max(longest * (replies + delays.size), kept)
  }

  sizes = Sizes {
    longest_first: delays.sorted_by(delay => -delay),
    for_replies: i128(replies) * plan.longest_delay(),
    kept,
    pool,
  }

  speakers = find_enough(plan, delays.size, allowed => {
    listed_with(sizes.allowing_for(allowed)) + plan.groups.size <= allowed
  })

  prove if delays.all(delay => delay == longest) {
    sizes.longest_first[..speakers].sum() == longest * speakers
  } by {
    sum_bounds(sizes.longest_first[..speakers], delay => delay, longest, longest)
  }

  sizes.allowing_for(speakers)
}

// The sizes that a reserve could have: one for each number of speakers.
data Sizes { longest_first: List<Int>, for_replies: i128, kept: Seconds, pool: Seconds }

// If the pool is too small, it's all reserved, and some speakers may have to wait.
fn Sizes.allowing_for(self, speakers: Size) -> Seconds {
  needed = @for_replies + @longest_first[..speakers].sum(delay => i128(delay))
  Seconds(needed.clamp(@kept, @pool))
}

// Returns a number of speakers that `is_enough`, or else all who have `asked`. Fewer than one
// for each group are never enough.
fn find_enough(plan: Plan, asked: Size, is_enough: fn(Size) -> Bool) -> Size {
  if plan.requests.size <= most_requests_for_counting {
    count_up(plan.groups.size, asked, is_enough)
  } else {
    halve(plan.groups.size, asked, is_enough)
  }
}

// A larger reserve can list more speakers, when brief requests pass a long one that no longer fits.
// So a number can be too few though a smaller one is enough, and only this is sure to find the
// fewest.
fn count_up(least: Size, asked: Size, is_enough: fn(Size) -> Bool) -> Size {
  claim min(least, asked) <= result <= asked

  for speakers in least..asked {
    if is_enough(speakers) { return speakers }
  }

  asked
}

// A binary search, which may pass over the fewest.
fn halve(least: Size, asked: Size, is_enough: fn(Size) -> Bool) -> Size {
  claim min(least, asked) <= result <= asked

  var low = 0, high = asked
  while low < high {
    middle = (low + high) / 2
    if middle >= least and is_enough(middle) { high = middle } else { low = middle + 1 }
  }

  high
}

// How many speakers would have a turn if interpretation were no obstacle.
pub fn speakers_listed(plan: Plan, ledger: Ledger, item: Size, queues: [List<Bid>]) -> Size {
  shortest = plan.rules.shortest_speech_seconds
  slots.fill_agenda(ledger, item, queues, shortest, interpretation: Int.max_value())
    .sum(lineup => lineup.slots.size)
}

// Divides time between the reserves and the groups: all of it when the sitting opens, and whatever
// comes back to the house after that.
import ./ledger { Ledger }
import ./plan { Count, Plan, PlanError }
import ./reserve
import ./roster { Bid }
import ./shares { Seconds }

// Every group has its base allowance on each item. All that the allowances and the reserves leave
// is shared in proportion to seats.
pub spec fn is_shared_fairly(plan: Plan, ledger: Ledger) -> Bool {
  base = plan.rules.base_seconds
  bases = base * plan.agenda.size
  shared = plan.length_seconds
    - bases * plan.groups.size
    - ledger.interpretation.left
    - ledger.replies.left
  all_seats = plan.groups.sum(group => group.seats)
  ledger.accounts.size == plan.groups.size and every group, account in ledger.accounts {
    account.by_item.size == plan.agenda.size
      and account.by_item.all(seconds => seconds >= base)
      and shares.is_proportional(
        account.by_item.sum() - bases,
        shared,
        plan.groups[group].seats,
        all_seats,
      )
  }
}

// Each group's share is divided among the items by their weights.
pub spec fn follows_agenda(plan: Plan, ledger: Ledger) -> Bool {
  weights = plan.agenda.map(item => Int(item.weight))
  every account in ledger.accounts {
    shares.follows_weights(account.by_item, plan.rules.base_seconds, weights)
  }
}

// What the base allowances and every reply that the rules allow leave of the sitting, for the
// reserve for interpretation and the groups' shares.
spec fn seconds_to_divide(plan: Plan) -> Int {
  plan.length_seconds
    - plan.rules.base_seconds * (plan.groups.size * plan.agenda.size)
    - plan.rules.replies.seconds * (plan.rules.replies.per_item * plan.agenda.size)
}

pub spec fn is_long_enough(plan: Plan) -> Bool {
  seconds_to_divide(plan) >= (plan.rules.interpretation.reserve_seconds else 0)
}

// The reserves are as the rules say. One that the library sizes allows the longest delay for every
// reply and for a speaker from each group, if there's time, and never for more than have asked.
pub spec fn has_fair_reserves(plan: Plan, ledger: Ledger) -> Bool {
  longest_delay = plan.longest_delay()
  replies = plan.rules.replies.per_item * plan.agenda.size
  least = longest_delay * (replies + min(plan.groups.size, plan.requests.size))
  most = longest_delay * (replies + plan.requests.size)
  ledger.replies.left == plan.rules.replies.seconds * replies
    and match plan.rules.interpretation.reserve_seconds {
      some(fixed) => ledger.interpretation.left == fixed
      none => min(least, seconds_to_divide(plan)) <= ledger.interpretation.left <= most
    }
}

pub fn opening(plan: Plan, queues: [List<Bid>]) -> Ledger {
  claim succeeds == is_long_enough(plan)
  claim if succeeds {
    result.length == plan.length_seconds and is_shared_fairly(plan, result)
  }

  claim if succeeds { follows_agenda(plan, result) }
  claim if succeeds { has_fair_reserves(plan, result) }
  claim if succeeds { result.spent() == 0 and result.unused == 0 }

  rules = plan.rules
  var left: Seconds = plan.length_seconds
  _ = set_aside(edit left, rules.base_seconds, plan.groups.size * plan.agenda.size)
  reply_count = rules.replies.per_item.checked_mul(plan.agenda.size) else fail PlanError.too_short
  replies = set_aside(edit left, rules.replies.seconds, reply_count)

  // Every speaker is allowed the longest delay here. With their real delays, choosing a language
  // would shrink the speaker's own group's share.
  delays = List.filled(plan.requests.size, plan.longest_delay())
  interpretation = rules.interpretation.reserve_seconds
    else reserve.choose_size(plan, left, 0, delays, reply_count, size => {
      reserve.speakers_listed(plan, divide(plan, left, size, replies), 0, queues)
    })

  if interpretation > left { fail PlanError.too_short }
  divide(plan, left, interpretation, replies)
}

// Takes `count` lots of `seconds` out of `left`, and returns their total.
fn set_aside(edit left: Seconds, seconds: Seconds, count: Count) -> Seconds {
  total = seconds.checked_mul(count) else fail PlanError.too_short
  left = Seconds.of(left - total) else fail PlanError.too_short
  total
}

// `left` is what remains of the sitting after the base allowances and the replies.
fn divide(plan: Plan, left: Seconds, interpretation: Seconds, replies: Seconds) -> Ledger {
  base = plan.rules.base_seconds
  allotments = shares.allot(base, left - interpretation, plan.seats(), plan.weights())
  Ledger(plan.length_seconds, allotments, interpretation, replies)
}

pub spec fn nobody_loses(before: Ledger, after: Ledger) -> Bool {
  after.accounts.size == before.accounts.size and every group, account in before.accounts {
    after.accounts[group].by_item.sum() >= account.by_item.sum()
  }
}

pub spec fn keeps_fixed_reserve(plan: Plan, before: Ledger, after: Ledger) -> Bool {
  plan.rules.interpretation.reserve_seconds is none
    or after.interpretation.left >= before.interpretation.left
}

pub spec fn asked_by(queue: [Bid], group: Int) -> Int {
  queue.sum(bid => if bid.is_request() and bid.speaker.group == group { bid.seconds } else { 0 })
}

// How much more than `had` each group has asked for in `queue`. A yielder counts as having enough.
pub spec fn needs_of(queue: [Bid], had: [Int], yielder: Size?) -> [Int] {
  range_list(0, had.size).map(group => {
    if yielder is some(giver) and giver == group {
      0
    } else {
      max(asked_by(queue, group) - had[group], 0)
    }
  })
}

// Says that `free` seconds went to the groups in need, which had `had` on `item`. None gets more
// than it needs, each has its share by seats in both rounds, and nothing is left unused while one
// is in need.
pub spec fn is_shared_out(
  plan: Plan,
  after: Ledger,
  item: Int,
  had: [Int],
  needs: [Int],
  overruns: [Int],
  free: Int,
) -> Bool {
  seats = plan.groups.map(group => Int(group.seats))
  gains = range_list(0, had.size).map(group => after.accounts[group].by_item[item] - had[group])
  shares.follows_rounds(gains, free, seats, needs, overruns)
    and every group, account in after.accounts {
      gain = account.by_item[item] - had[group]
      0 <= gain <= needs[group] and (gain == needs[group] or after.unused == 0)
    }
}

// Says that no group bears another's overrun. Freed time makes up for an overrun only if no group
// is left short by more than its own.
pub spec fn refunds_overruns_last(
  after: Ledger,
  item: Int,
  had: [Int],
  needs: [Int],
  overruns: [Int],
) -> Bool {
  every group, account in after.accounts {
    gain = account.by_item[item] - had[group]
    is_refunded = gain > 0 and needs[group] - gain < overruns[group]
    not is_refunded or every other, theirs in after.accounts {
      needs[other] - (theirs.by_item[item] - had[other]) <= overruns[other]
    }
  }
}

// Sets the reserve for interpretation anew, and gives the rest of the house's free time to the
// groups that have asked for more than they have on `item`. `queues` start with that item's. A
// reserve that the staff fixed can only grow.
pub fn share_out(
  plan: Plan,
  ledger: Ledger,
  item: Size,
  queues: [List<Bid>],
  open_replies: Count,
  overruns: [Int],
  yielder: Size?,
) -> Ledger {
  proved require ledger.accounts.size == plan.groups.size and overruns.size == plan.groups.size
  spec had = ledger.accounts.map(account => account.by_item[item])
  spec free = ledger.interpretation.left + ledger.unused - result.interpretation.left

  claim result.length == ledger.length and nobody_loses(ledger, result)
  claim result.replies == ledger.replies
    and result.interpretation.spent == ledger.interpretation.spent
  claim keeps_fixed_reserve(plan, ledger, result)
  claim ledger.differs_only_on(result, item)
  claim is_shared_out(plan, result, item, had, needs_of(queues[0], had, yielder), overruns, free)
  claim refunds_overruns_last(result, item, had, needs_of(queues[0], had, yielder), overruns)

  pool = ledger.interpretation_funds()
  var needs = shortfalls(queues[0], ledger.time_on(item))
  if yielder is some(group) { needs[group] = 0 }

  delays = queues.flat_map(queue => queue.map(bid => Int(bid.speaker.delay)))

  is_fixed = plan.rules.interpretation.reserve_seconds is not none
  kept = if is_fixed { ledger.interpretation.left } else { 0 }
  chosen = reserve.choose_size(plan, pool, kept, delays, open_replies, size => {
    reserve.speakers_listed(plan, top_up(plan, ledger, item, needs, overruns, size), item, queues)
  })

  top_up(plan, ledger, item, needs, overruns, chosen)
}

// How many more seconds each group needs for all of its requests to be heard in full. An i128 holds
// any total of requests.
fn shortfalls(queue: [Bid], by_group: [Int]) -> List<i128> {
  claim result.size == by_group.size
  claim every group, seconds in result {
    seconds == max(asked_by(queue, group) - by_group[group], 0)
  }

  var short = by_group.map(seconds => -i128(seconds))
  for at, bid in queue {
    invariant every group, seconds in short {
      seconds == asked_by(queue[..at], group) - by_group[group]
    }

    if bid.is_request() { short[bid.speaker.group] += bid.seconds }
  }

  short.map(seconds => max(seconds, 0))
}

// Sets the reserve for `interpretation`, and shares what that leaves unused among the `needs`.
fn top_up(
  plan: Plan,
  take ledger: Ledger,
  item: Size,
  needs: [i128],
  overruns: [Int],
  interpretation: Seconds,
) -> Ledger {
  require ledger.accounts.size == plan.groups.size and needs.size == plan.groups.size
  require overruns.size == plan.groups.size
  spec had = (old ledger).accounts.map(account => account.by_item[item])
  spec free = (old ledger).interpretation.left + (old ledger).unused - interpretation

  claim result.length == (old ledger).length and nobody_loses(old ledger, result)
  claim result.replies == (old ledger).replies
  claim result.interpretation.spent == (old ledger).interpretation.spent
  claim result.interpretation.left == interpretation
  claim (old ledger).differs_only_on(result, item)
  claim is_shared_out(plan, result, item, had, needs, overruns, free)
  claim refunds_overruns_last(result, item, had, needs, overruns)

  ledger.set_interpretation(interpretation)
  for group, seconds in shares.split_in_two_rounds(ledger.unused, plan.seats(), needs, overruns) {
    ledger.grant(group, item, seconds)
  }

  ledger
}

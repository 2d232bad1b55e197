// Says whose each second of the sitting is. Groups and agenda items are known here by position.
import ./shares { Seconds }

// One group's time. What it has left is kept by agenda item.
pub type Account { pub readonly spent: Seconds = 0, pub readonly by_item: List<Int> }
  claim every seconds in @by_item { seconds >= 0 }

pub fn Account.left(self) -> Int {
  claim result >= 0

  @by_item.sum()
}

// Time that the house has set aside, and that belongs to no group.
pub data Reserve { spent: Seconds = 0, left: Seconds }

pub type Ledger {
  pub readonly length: Seconds,
  pub readonly accounts: List<Account>,
  pub readonly interpretation: Reserve,
  pub readonly replies: Reserve,
  pub readonly unused: Seconds,
}
  // Allotted, reserved and unused seconds add up to the sitting's length.
  claim @accounts.sum(account => account.spent + account.by_item.sum())
      + (@interpretation.spent + @interpretation.left + @replies.spent + @replies.left)
      + @unused
    == @length

// `allotments` has each group's seconds on each item. Whatever else `length` holds is unused.
pub fn Ledger.new(
  length: Seconds,
  allotments: [List<Int>],
  interpretation: Seconds,
  replies: Seconds,
) -> Ledger {
  require allotments.all(by_item => by_item.all(seconds => seconds >= 0))

  allotted = allotments.sum(by_item => by_item.sum())
  Ledger {
    length,
    accounts: allotments.map(by_item => Account { by_item }),
    interpretation: Reserve { left: interpretation },
    replies: Reserve { left: replies },
    unused: length - allotted - interpretation - replies,
  }
}

// The groups' time, whether it's spent or not.
pub fn Ledger.allotted(self) -> Int { @accounts.sum(account => account.spent + account.left()) }

// The time for interpretation and replies, whether it's spent or not.
pub fn Ledger.reserved(self) -> Int {
  @interpretation.spent + @interpretation.left + @replies.spent + @replies.left
}

pub spec fn Ledger.spent(self) -> Int {
  @accounts.sum(account => account.spent) + @interpretation.spent + @replies.spent
}

// How long the sitting has run.
pub fn Ledger.elapsed(self) -> Int {
  claim result == @spent()

  @accounts.sum(account => account.spent) + @interpretation.spent + @replies.spent
}

// How long the sitting can still run.
pub fn Ledger.left(self) -> Int {
  claim result == @length - @spent()

  @accounts.sum(account => account.left()) + @interpretation.left + @replies.left + @unused
}

// What each group has left on one item.
pub fn Ledger.time_on(self, item: Size) -> List<Int> {
  @accounts.map(account => account.by_item[item])
}

// The time that can pay for interpretation, none of which is any group's.
pub fn Ledger.interpretation_funds(self) -> Seconds { @interpretation.left + @unused }

// Pays for interpretation from its reserve, and then from unused time.
pub fn Ledger.interpret(edit self, seconds: Seconds) {
  require seconds <= @interpretation_funds()

  claim @accounts == old @accounts and @replies == old @replies and @length == old @length
  claim @interpretation.spent == old @interpretation.spent + seconds

  @unused -= seconds - draw(edit @interpretation.left, seconds)
  @interpretation.spent += seconds
}

// Moves time between the reserve for interpretation and unused time.
pub fn Ledger.set_interpretation(edit self, reserve: Seconds) {
  require reserve <= @interpretation_funds()

  @unused = @interpretation_funds() - reserve
  @interpretation.left = reserve
}

pub fn Ledger.pay_for_reply(edit self, seconds: Seconds) {
  require seconds <= @replies.left

  @replies.left -= seconds
  @replies.spent += seconds
}

// Makes whatever the reserve for replies has beyond `needed` unused.
pub fn Ledger.trim_replies(edit self, needed: Seconds) {
  surplus = max(@replies.left - needed, 0)
  @replies.left -= surplus
  @unused += surplus
}

// Says that an item has lost time only if all the earlier ones are empty, and that none has gained.
pub spec fn is_drawn_in_order(before: [Int], after: [Int]) -> Bool {
  after.size == before.size and every item, seconds in after {
    seconds == before[item]
      or seconds < before[item] and every earlier in 0..item { after[earlier] == 0 }
  }
}

// Says that the groups other than `group` have paid `owed` between them, in proportion to what they
// had. If they had less than that, they've paid it all.
pub spec fn others_paid(before: [Account], after: [Account], group: Int, owed: Int) -> Bool {
  others_had = before.sum(account => account.by_item.sum()) - before[group].by_item.sum()
  every other, was in before {
    had = was.by_item.sum()
    paid = had - after[other].by_item.sum()
    other == group
      or after[other].spent == was.spent
        and if owed >= others_had {
          paid == had
        } else {
          shares.is_proportional(paid, owed, had, others_had)
        }
  }
}

// Pays for a speech from the group's time, starting with the earliest item. If that isn't enough,
// the rest comes from unused time, then from the other groups in proportion to what they have left,
// and last from the reserves.
pub fn Ledger.charge(edit self, group: Size, seconds: Seconds) {
  require group < @accounts.size
  proved require seconds
    <= @accounts.sum(account => account.by_item.sum())
      + @interpretation.left
      + @replies.left
      + @unused
  spec had = (old @accounts)[group].by_item.sum()

  claim @length == old @length and @accounts.size == (old @accounts).size
  claim @interpretation.spent == old @interpretation.spent and @replies.spent == old @replies.spent
  claim @accounts[group].spent == (old @accounts)[group].spent + seconds
  claim @accounts[group].by_item.sum() == max(had - seconds, 0)
  claim if seconds == 0 { self == old self }

  // Nobody else pays until the group has nothing left, and no other group until nothing is unused.
  claim @unused == max(old @unused - max(seconds - had, 0), 0)
  claim if seconds <= had + old @unused {
    every other, account in @accounts { other == group or account == (old @accounts)[other] }
  }

  // The reserves are whole until no group has anything left.
  claim if seconds <= (old @accounts).sum(account => account.by_item.sum()) + old @unused {
    @interpretation == old @interpretation and @replies == old @replies
  }

  claim others_paid(old @accounts, @accounts, group, max(seconds - had - old @unused, 0))
  claim every other, account in @accounts {
    is_drawn_in_order((old @accounts)[other].by_item, account.by_item)
  }

  // Of the reserves, the one for replies pays first.
  spec from_reserves =
    max(seconds - (old @accounts).sum(account => account.by_item.sum()) - old @unused, 0)
  claim @replies.left == max(old @replies.left - from_reserves, 0)
  claim @interpretation.left == old @interpretation.left - max(from_reserves - old @replies.left, 0)

  var owed = seconds
  owed -= @accounts[group].withdraw(owed)
  owed -= draw(edit @unused, owed)
  if owed > 0 { owed -= levy(edit @accounts, owed) }
  owed -= draw(edit @replies.left, owed)
  @interpretation.left -= owed
  @accounts[group].spent += seconds
}

// Who pays for a floor turn, with its delay.
pub data Bill {
  house_delay: Seconds,  // The part of the delay that the house pays.
  unused: Seconds,       // The part of the speech that unused time pays.
  by_group: List<Int>,
}

// Says that an item has lost time only if all the later ones are empty, and that none has gained.
pub spec fn is_drawn_backwards(before: [Int], after: [Int]) -> Bool {
  after.size == before.size and every item, seconds in after {
    seconds == before[item]
      or seconds < before[item] and every later in item + 1..after.size { after[later] == 0 }
  }
}

// Drawing backwards leaves the items before `end` what they had, or else all that's left.
pub proof fn early_items_pay_last(before: [Int], after: [Int], first: Int, end: Int) {
  require 0 <= first <= end <= before.size and is_drawn_backwards(before, after)
  require every closed in 0..first { before[closed] == 0 }

  claim after[first..end].sum() >= min(before[first..end].sum(), after.sum())
}

// Says that `bill` was paid for `seconds` of speech by `group`, and for `delay` after it.
pub spec fn is_settled(
  before: Ledger,
  after: Ledger,
  bill: Bill,
  group: Int,
  seconds: Int,
  delay: Int,
) -> Bool {
  from_reserve = min(bill.house_delay, before.interpretation.left)
  after.length == before.length
    and after.replies == before.replies
    and after.interpretation.spent == before.interpretation.spent + delay
    and after.interpretation.left == before.interpretation.left - from_reserve
    and after.unused == before.unused - (bill.house_delay - from_reserve) - bill.unused
    and after.accounts.size == before.accounts.size
    and every payer, was in before.accounts {
      now = after.accounts[payer]
      now.spent == was.spent + (if payer == group { seconds } else { 0 })
        and now.by_item.sum() == was.by_item.sum() - bill.by_group[payer]
        and is_drawn_backwards(was.by_item, now.by_item)
    }
}

// Books a floor turn's `seconds` to `group`, and the rest of the bill to interpretation. Each group
// pays from its last item backwards.
pub fn Ledger.settle(edit self, bill: Bill, group: Size, seconds: Seconds) {
  require bill.by_group.size == @accounts.size
  proved require every payer, account in @accounts { bill.by_group[payer] <= account.by_item.sum() }
  spec delay = bill.house_delay + bill.unused + bill.by_group.sum() - seconds

  claim is_settled(old self, self, bill, group, seconds, delay)
  claim @spent() == (old self).spent() + seconds + delay

  @unused -= bill.house_delay - draw(edit @interpretation.left, bill.house_delay) + bill.unused
  for payer, part in bill.by_group {
    invariant @accounts.sum(account => account.spent)
      == (old @accounts).sum(account => account.spent)
    invariant @accounts.sum(account => account.spent + account.by_item.sum())
      == (old @accounts).sum(account => account.spent + account.by_item.sum())
        - bill.by_group[..payer].sum()

    @accounts[payer].withdraw_backwards(part)
  }

  @accounts[group].spent += seconds
  @interpretation.spent += bill.house_delay + bill.unused + bill.by_group.sum() - seconds
}

// Says that no group has spent anything, and that their time is the same apart from on `item`.
pub spec fn Ledger.differs_only_on(self, after: Ledger, item: Int) -> Bool {
  after.accounts.size == @accounts.size and every group, was in @accounts {
    now = after.accounts[group]
    now.spent == was.spent
      and now.by_item.size == was.by_item.size
      and every other, seconds in was.by_item { other == item or now.by_item[other] == seconds }
  }
}

// Makes some of a group's time on an item unused.
pub fn Ledger.release(edit self, group: Size, item: Size, seconds: Seconds) {
  require seconds <= @accounts[group].by_item[item]

  @accounts[group].by_item[item] -= seconds
  @unused += seconds
}

// Gives unused time to a group, for an item.
pub fn Ledger.grant(edit self, group: Size, item: Size, seconds: Seconds) {
  require seconds <= @unused

  @unused -= seconds
  @accounts[group].by_item[item] += seconds
}

spec fn is_carried_over(before: Account, after: Account, item: Int) -> Bool {
  after.spent == before.spent
    and after.by_item.size == before.by_item.size
    and every other, seconds in before.by_item {
      after.by_item[other]
        == if other == item {
          0
        } else if other == item + 1 {
          seconds + before.by_item[item]
        } else {
          seconds
        }
    }
}

// Moves each group's time from `item` to the next one.
pub fn Ledger.carry_over(edit self, item: Size) {
  claim self == Ledger { ..old self, accounts: @accounts }
    and @accounts.size == (old @accounts).size
  claim every group, account in @accounts {
    account.by_item.sum() == (old @accounts)[group].by_item.sum()
  }

  claim every group, account in @accounts { is_carried_over((old @accounts)[group], account, item) }

  for edit account in @accounts { account.carry_over(item) }
}

fn Account.carry_over(edit self, item: Size) {
  claim @spent == old @spent and @by_item.sum() == (old @by_item).sum()
  claim is_carried_over(old self, self, item)

  @by_item[item + 1] += @by_item[item]
  @by_item[item] = 0
}

// Ends the sitting. All the time that wasn't spent is now unused.
pub fn Ledger.adjourn(edit self) {
  claim @length == old @length and @unused == (old self).left()

  @unused = @left()
  @accounts = @accounts.map(account => account.emptied())
  @interpretation.left = 0
  @replies.left = 0
}

fn Account.emptied(self) -> Account {
  claim result.spent == @spent and result.by_item.sum() == 0

  Account { spent: @spent, by_item: List.filled(@by_item.size, 0) }
}

// Takes up to `wanted` seconds out of `pool`, and returns how many it took.
fn draw(edit pool: Seconds, wanted: Seconds) -> Seconds {
  taken = min(pool, wanted)
  pool -= taken
  taken
}

// Takes up to `wanted` seconds, starting with the earliest item, and returns how many it took.
fn Account.withdraw(edit self, wanted: Seconds) -> Seconds {
  claim result == min(wanted, (old @by_item).sum())
  claim @by_item.sum() == (old @by_item).sum() - result
  claim @spent == old @spent and @by_item.size == (old @by_item).size
  claim is_drawn_in_order(old @by_item, @by_item)

  var taken = 0
  for item in 0..@by_item.size {
    part = min(@by_item[item], wanted - taken)
    @by_item[item] -= part
    taken += part
  }

  taken
}

fn Account.withdraw_backwards(edit self, seconds: Seconds) {
  proved require seconds <= @by_item.sum()

  claim @spent == old @spent and @by_item.sum() == (old @by_item).sum() - seconds
  claim is_drawn_backwards(old @by_item, @by_item)

  var owed = seconds
  for item in reverse 0..@by_item.size {
    invariant @by_item.sum() - owed == (old @by_item).sum() - seconds
    invariant owed == 0 or every later in item..@by_item.size { @by_item[later] == 0 }

    part = min(@by_item[item], owed)
    @by_item[item] -= part
    owed -= part
  }
}

// Takes up to `wanted` seconds from the accounts, in proportion to what they have left, and returns
// how many it took.
fn levy(edit accounts: List<Account>, wanted: Seconds) -> Seconds {
  claim result == min(wanted, (old accounts).sum(account => account.by_item.sum()))
  claim accounts.size == (old accounts).size
  claim accounts.sum(account => account.spent + account.by_item.sum())
    == (old accounts).sum(account => account.spent + account.by_item.sum()) - result
  claim every group, account in accounts {
    account.spent == (old accounts)[group].spent
      and account.by_item.sum() <= (old accounts)[group].by_item.sum()
  }

  claim every group, account in accounts {
    is_drawn_in_order((old accounts)[group].by_item, account.by_item)
  }

  spec whole = (old accounts).sum(account => account.by_item.sum())
  claim every group, account in accounts {
    had = (old accounts)[group].by_item.sum()
    paid = had - account.by_item.sum()
    if wanted >= whole { paid == had } else { shares.is_proportional(paid, wanted, had, whole) }
  }

  balances = accounts.map(account => account.left())
  total = min(wanted, balances.sum())
  if total == 0 { return 0 }

  parts = shares.split(total, balances)
  prove every group, part in parts { part <= balances[group] }
  prove balances.sum() == whole
  prove every group, part in parts {
    if wanted >= whole {
      part == balances[group]
    } else {
      shares.is_proportional(part, wanted, balances[group], whole)
    }
  }

  for group, part in parts {
    invariant accounts.size == parts.size
    invariant every later in group..parts.size { accounts[later] == (old accounts)[later] }
    invariant every done in 0..group {
      accounts[done].by_item.sum() == balances[done] - parts[done]
        and is_drawn_in_order((old accounts)[done].by_item, accounts[done].by_item)
    }

    invariant accounts.sum(account => account.spent + account.by_item.sum())
      == (old accounts).sum(account => account.spent + account.by_item.sum()) - parts[..group].sum()

    _ = accounts[group].withdraw(part)
  }

  prove every group, account in accounts {
    (old accounts)[group].by_item.sum() == balances[group]
      and (old accounts)[group].by_item.sum() - account.by_item.sum() == parts[group]
  }

  total
}

// Decides which requests get time, and how much.
import ./ledger { Ledger }
import ./plan { Positive }
import ./roster { Bid }
import ./shares { Seconds }

// A request that's been given time. `position` is its place in the item's queue.
pub data Slot { bid: Bid, position: Size, seconds: Positive }

// Says that this is for the bid at its position in `queue`, and no longer than was asked.
pub spec fn Slot.is_from(self, queue: [Bid]) -> Bool {
  queue.get(@position) == @bid and @seconds <= @bid.seconds
}

// What someone is waiting for. Only a raised hand lacks a floor turn.
pub type Lack = speaking_time | interpretation_time | floor_turn
pub data Wait { bid: Bid, position: Size, lack: Lack }

// Says that this is for the bid at its position in `queue`.
pub spec fn Wait.is_from(self, queue: [Bid]) -> Bool { queue.get(@position) == @bid }

// One agenda item's requests, divided into those that will be heard and those that have to wait.
pub data Lineup { slots: List<Slot> = [], waiting: List<Wait> = [] }

// Says that everything in `queue` either has a slot or waits, under its own position.
pub spec fn Lineup.divides(self, queue: [Bid]) -> Bool {
  is_permutation(@slots.map(slot => slot.bid) + @waiting.map(wait => wait.bid), queue)
    and (every slot in @slots { slot.is_from(queue) })
    and (every wait in @waiting { wait.is_from(queue) })
    and every position in 0..queue.size { @count_at(position) == 1 }
}

pub spec fn Lineup.count_at(self, position: Int) -> Int {
  @slots.count(slot => slot.position == position)
    + @waiting.count(wait => wait.position == position)
}

// The time that hasn't been promised to a speaker yet.
pub data Funds { by_group: List<Int>, interpretation: Seconds = 0, replies: Seconds = 0 }

pub spec fn promised_to(slots: [Slot], group: Int) -> Int {
  slots.sum(slot => if slot.bid.is_request() and slot.bid.speaker.group == group {
    slot.seconds
  } else {
    0
  })
}

// How long the slots take, with their interpretation.
pub spec fn duration(slots: [Slot]) -> Int {
  slots.sum(slot => slot.seconds + slot.bid.speaker.delay)
}

pub spec fn last_words(slots: [Slot]) -> Int { slots.count(slot => slot.bid.kind == :last_word) }

pub spec fn delays(slots: [Slot]) -> Int { slots.sum(slot => slot.bid.speaker.delay) }

pub spec fn reply_seconds(slots: [Slot]) -> Int {
  slots.sum(slot => if slot.bid.kind == :reply { slot.seconds } else { 0 })
}

// Says that `ledger` can pay for all of `lineups`, which start with `first_item`'s. Each group has
// the time for its speeches by the item that they're on.
pub spec fn is_covered(lineups: [Lineup], ledger: Ledger, first_item: Int) -> Bool {
  lineups.sum(lineup => delays(lineup.slots)) <= ledger.interpretation.left + ledger.unused
    and lineups.sum(lineup => reply_seconds(lineup.slots)) <= ledger.replies.left
    and every group, account in ledger.accounts {
      0 <= first_item <= account.by_item.size - lineups.size and every count in 0..=lineups.size {
        lineups[..count].sum(lineup => promised_to(lineup.slots, group))
          <= account.by_item[first_item..first_item + count].sum()
      }
    }
}

spec fn Funds.total(self) -> Int { @by_group.sum() + @interpretation + @replies }

// Fills `queues`, which are those of `first_item` and the items after it. What a group doesn't need
// on one item counts toward its next.
pub fn fill_agenda(
  ledger: Ledger,
  first_item: Size,
  queues: [List<Bid>],
  shortest: Positive,
  interpretation: Seconds,
) -> List<Lineup> {
  require ledger.accounts.all(account => first_item + queues.size <= account.by_item.size)

  claim result.size == queues.size
  claim every ahead, lineup in result {
    every slot in lineup.slots { slot.is_from(queues[ahead]) }
  }

  claim every ahead, lineup in result {
    every wait in lineup.waiting { wait.is_from(queues[ahead]) }
  }

  claim every ahead, lineup in result {
    last_words(lineup.slots) <= queues[ahead].count(bid => bid.kind == :last_word)
  }

  claim if queues.size > 0
      and fill_item(ledger, first_item, queues[0], shortest, interpretation) returns first {
    result[0] == first
  }

  // No group is promised more than it has, and all the turns fit in the time that can pay for them.
  claim every group, account in ledger.accounts {
    result.sum(lineup => promised_to(lineup.slots, group)) <= account.by_item.sum()
  }

  claim every group, account in ledger.accounts {
    queues.size == 0 or promised_to(result[0].slots, group) <= account.by_item[first_item]
  }

  claim result.sum(lineup => duration(lineup.slots))
    <= ledger.accounts.sum(account => account.by_item.sum()) + ledger.replies.left + interpretation

  claim if interpretation == ledger.interpretation.left + ledger.unused {
    is_covered(result, ledger, first_item)
  }

  by_group = List.filled(ledger.accounts.size, 0)
  var funds = Funds { by_group, interpretation, replies: ledger.replies.left }
  var lineups = List<Lineup>()
  for ahead, queue in queues {
    invariant lineups.size == ahead and funds.by_group.size == ledger.accounts.size
    invariant every group, account in ledger.accounts {
      funds.by_group[group] >= 0
        and lineups.sum(lineup => promised_to(lineup.slots, group)) + funds.by_group[group]
          == account.by_item[first_item..first_item + ahead].sum()
    }

    invariant every group, account in ledger.accounts {
      ahead == 0 or promised_to(lineups[0].slots, group) <= account.by_item[first_item]
    }

    invariant lineups.sum(lineup => duration(lineup.slots)) + funds.total()
      == ledger.accounts.sum(account => account.by_item[first_item..first_item + ahead].sum())
        + ledger.replies.left
        + interpretation

    invariant lineups.sum(lineup => delays(lineup.slots)) + funds.interpretation == interpretation
    invariant lineups.sum(lineup => reply_seconds(lineup.slots)) + funds.replies
      == ledger.replies.left
    invariant every group, account in ledger.accounts {
      every count in 0..=ahead {
        lineups[..count].sum(lineup => promised_to(lineup.slots, group))
          <= account.by_item[first_item..first_item + count].sum()
      }
    }

    invariant if ahead == 0 {
      funds.interpretation == interpretation and funds.replies == ledger.replies.left
    }

    invariant if ahead > 0
        and fill_item(ledger, first_item, queues[0], shortest, interpretation) returns first {
      lineups[0] == first
    }

    funds.add_item(ledger, first_item + ahead)
    prove if ahead == 0 {
      funds.by_group == ledger.accounts.map(account => account.by_item[first_item])
    }

    lineups.push(fill(queue, edit funds, shortest))
  }

  lineups
}

// Fills the queue of the item that's being debated, which doesn't depend on the later ones.
pub fn fill_item(
  ledger: Ledger,
  item: Size,
  queue: [Bid],
  shortest: Positive,
  interpretation: Seconds,
) -> Lineup {
  var funds = Funds { by_group: ledger.time_on(item), interpretation, replies: ledger.replies.left }
  fill(queue, edit funds, shortest)
}

fn Funds.add_item(edit self, ledger: Ledger, item: Size) {
  require @by_group.size == ledger.accounts.size

  claim @by_group.size == ledger.accounts.size
  claim @interpretation == old @interpretation and @replies == old @replies
  claim every group, account in ledger.accounts {
    @by_group[group] == (old @by_group)[group] + account.by_item[item]
  }

  claim @by_group.sum()
    == (old @by_group).sum() + ledger.accounts.sum(account => account.by_item[item])

  for group, seconds in ledger.time_on(item) { @by_group[group] += seconds }
}

spec fn ahead_of(position: Int, slots: [Slot]) -> [Slot] {
  slots.filter(slot => slot.position < position)
}

spec fn Funds.left_after(self, slots: [Slot], group: Int) -> Int {
  (@by_group.get(group) else 0) - promised_to(slots, group)
}

// Says that a speech is cut, or waits, only for lack of what the turns ahead of it in the queue
// leave of `funds`. So it loses nothing to a request that's behind it.
spec fn Lineup.is_filled_in_order(self, funds: Funds, shortest: Int) -> Bool {
  (every slot in @slots {
    left = funds.left_after(ahead_of(slot.position, @slots), slot.bid.speaker.group)
    slot.bid.kind == :reply or slot.seconds == min(slot.bid.seconds, left)
  })
    and every wait in @waiting {
      ahead = ahead_of(wait.position, @slots)
      wait.bid.kind == :reply
        or funds.left_after(ahead, wait.bid.speaker.group) < min(wait.bid.seconds, shortest)
        or funds.interpretation - delays(ahead) < wait.bid.speaker.delay
    }
}

// Gives each request in turn what it asks for, or what its group has left. A reply draws on the
// reserve for replies instead. A speech is never cut to less than `shortest`, and waits instead. It
// also waits if there's no time to interpret it, since its group can't be made to pay for that.
pub fn fill(queue: [Bid], edit funds: Funds, shortest: Positive) -> Lineup {
  claim result.divides(queue)
  claim every slot in result.slots {
    min(slot.bid.seconds, shortest) <= slot.seconds <= slot.bid.seconds
  }

  claim last_words(result.slots) <= queue.count(bid => bid.kind == :last_word)
  claim result.is_filled_in_order(old funds, shortest)

  // A group is promised exactly what leaves its funds, and no more than it has.
  claim funds.by_group.size == (old funds).by_group.size
  claim every group, had in (old funds).by_group {
    promised_to(result.slots, group) == had - funds.by_group[group]
      and funds.by_group[group] >= min(had, 0)
  }

  // The same holds for the reserves, which can't be negative.
  claim reply_seconds(result.slots) == (old funds).replies - funds.replies
  claim delays(result.slots) == (old funds).interpretation - funds.interpretation

  claim duration(result.slots) == (old funds).total() - funds.total()

  var lineup = Lineup {}
  for position, bid in queue {
    invariant every slot in lineup.slots { slot.position < position }
    invariant every wait in lineup.waiting { wait.position < position }
    invariant lineup.divides(queue[..position])
    invariant funds.by_group.size == (old funds).by_group.size
    invariant every group, had in (old funds).by_group {
      promised_to(lineup.slots, group) == had - funds.by_group[group]
    }

    invariant delays(lineup.slots) == (old funds).interpretation - funds.interpretation
    invariant lineup.is_filled_in_order(old funds, shortest)
    invariant duration(lineup.slots) == (old funds).total() - funds.total()

    prove ahead_of(position, lineup.slots) == lineup.slots
    available = if bid.kind == :reply { funds.replies } else { funds.by_group[bid.speaker.group] }
    seconds = min(bid.seconds, available)
    if seconds < min(bid.seconds, shortest) {
      lineup.waiting.push(Wait { bid, position, lack: :speaking_time })
    } else if bid.speaker.delay > funds.interpretation {
      lineup.waiting.push(Wait { bid, position, lack: :interpretation_time })
    } else {
      funds.interpretation -= bid.speaker.delay
      if bid.kind == :reply {
        funds.replies -= seconds
      } else {
        funds.by_group[bid.speaker.group] -= seconds
      }

      spec earlier = lineup.slots
      lineup.slots.push(Slot { bid, position, seconds })
      prove every at in 0..=position { ahead_of(at, lineup.slots) == ahead_of(at, earlier) }
    }
  }

  lineup
}

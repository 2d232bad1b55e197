// The rules that `Sitting.apply` is proved to keep. None of this is run.
part of sitting

// What a speech of `seconds` in `slot` does to the ledger.
spec fn is_charged_fairly(before: Ledger, after: Ledger, slot: Slot, seconds: Int) -> Bool {
  group = slot.bid.speaker.group
  delay = slot.bid.speaker.delay
  as_reply = if slot.bid.purpose == :reply { min(seconds, slot.seconds) } else { 0 }
  charged = seconds - as_reply
  had = before.accounts[group].by_item.sum()
  unused = before.unused - max(delay - before.interpretation.left, 0)
  from_reserves = max(charged - before.accounts.sum(account => account.by_item.sum()) - unused, 0)

  // The group pays for what was spoken, apart from a reply's allowance, and never for the delay.
  after.accounts[group].spent == before.accounts[group].spent + charged
    and after.accounts[group].by_item.sum() == max(had - charged, 0)
    and after.interpretation.spent == before.interpretation.spent + delay
    and after.replies.spent == before.replies.spent + as_reply
    // If the group can pay, nobody else does.
    and (charged > had or every other, account in before.accounts {
      other == group or after.accounts[other] == account
    })
    // The rest comes from unused time, then the other groups, and then the reserves.
    and after.unused == max(unused - max(charged - had, 0), 0)
    and ledger.others_paid(before.accounts, after.accounts, group, max(charged - had - unused, 0))
    and after.replies.left == max(before.replies.left - as_reply - from_reserves, 0)
    and every other, account in before.accounts {
      ledger.is_drawn_in_order(account.by_item, after.accounts[other].by_item)
    }
}

// Says that `slot` is for one of the member's requests or replies on this item.
spec fn Sitting.was_asked_for(self, slot: Slot, name: Str) -> Bool {
  slots.answers(slot, @queues[@item])
    and slot.bid.speaker.is_in(@plan)
    and @plan.members[slot.bid.speaker.member].name == name
}

// The seconds go from one group to the other, on `item`, and nothing else changes.
spec fn is_handed_over(
  before: Ledger,
  after: Ledger,
  item: Int,
  giver: Int,
  receiver: Int,
  seconds: Int,
) -> Bool {
  after.interpretation == before.interpretation
    and after.replies == before.replies
    and after.unused == before.unused
    and before.differs_only_on(after, item)
    and every group, account in before.accounts {
      change = if group == giver { -seconds } else if group == receiver { seconds } else { 0 }
      after.accounts[group].by_item[item] == account.by_item[item] + change
    }
}

spec fn yielded_by(roster: Roster, group: Int, event: Event) -> Int {
  if event is :yielded(gift) and roster.group(gift.group) == group { gift.seconds } else { 0 }
}

// Which events are accepted.
spec fn Sitting.allows(self, event: Event) -> Bool {
  @item < @plan.agenda.size and match event {
    :spoke(speech) => @turn_of(speech.speaker) is some(slot)
      and @ledger.spent() + speech.seconds + slot.bid.speaker.delay <= @plan.length_seconds
    :withdrew(mention) => any bid in @queues[@item] {
      @plan.members[bid.speaker.member].name == mention.speaker
    }
    :granted_reply(mention) =>
      @plan.has_member(mention.speaker) and @replies_granted < @plan.rules.replies.per_item
    :yielded(gift) => (if gift.to is some(name) {
      @plan.has_group(name) and name != gift.group
    } else {
      true
    })
      and any giver, group in @plan.groups {
        group.name == gift.group and gift.seconds <= @ledger.accounts[giver].by_item[@item]
      }
    :closed => true
  }
}

// Plans that several files of tests share.
import ./events { Event, Mention, Speech, Yield }
import ./plan { Group, Item, Member, Name, Plan, Request, Rules }

pub fn request(speaker: Str, item: Str, seconds: Int) -> Request {
  Request { speaker, item, seconds }
}

pub fn last_word(speaker: Str, item: Str, seconds: Int) -> Request {
  Request { speaker, item, seconds, last_word: true }
}

pub fn spoke(speaker: Str, seconds: Int) -> Event { :spoke(Speech { speaker, seconds }) }
pub fn granted_reply(speaker: Str) -> Event { :granted_reply(Mention { speaker }) }
pub fn raised_hand(speaker: Str) -> Event { :raised_hand(Mention { speaker }) }
pub fn withdrew(speaker: Str) -> Event { :withdrew(Mention { speaker }) }

pub fn yielded(group: Str, seconds: Int, take to: Name? = none) -> Event {
  :yielded(Yield { group, seconds, to })
}

// On each of the two items, Red gets 360 seconds, Blue 240 and Green 120. A member's initial is
// their group's.
pub fn sample_plan(requests: [Request] = []) -> Plan {
  Plan {
    length_seconds: 1440,
    groups: [
      Group { name: "Green", seats: 10 },
      Group { name: "Red", seats: 50 },
      Group { name: "Blue", seats: 30 },
    ],
    agenda: [Item { title: "Budget" }, Item { title: "Fisheries" }],
    members: [
      Member { name: "Rita", group: "Red" },
      Member { name: "Rui", group: "Red" },
      Member { name: "Rosa", group: "Red" },
      Member { name: "Bea", group: "Blue" },
      Member { name: "Bo", group: "Blue" },
      Member { name: "Gus", group: "Green" },
      Member { name: "Gia", group: "Green" },
    ],
    requests,
    rules: Rules { base_seconds: 60 },
  }
}

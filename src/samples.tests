// The plans and events that several files of tests share.
import ./events { Event, Mention, Speech, Yield }
import ./plan { Group, Item, Member, Name, Plan, Request, Rules }

pub fn request(speaker: Str, item: Str, seconds: Int) -> Request {
  Request { speaker, item, seconds }
}

pub fn last_word(speaker: Str, item: Str, seconds: Int) -> Request {
  Request { speaker, item, seconds, last_word: true }
}

// These two are on an even plan's first item.
pub fn asks(speaker: Str, seconds: Int) -> Request { request(speaker, "One", seconds) }
pub fn asks_last_word(speaker: Str, seconds: Int) -> Request { last_word(speaker, "One", seconds) }

// A1, A2 and so on each ask for `seconds`.
pub fn brief_requests(count: Int, seconds: Int) -> List<Request> {
  List.filled_by(count, at => asks("A{at + 1}", seconds))
}

pub fn spoke(speaker: Str, seconds: Int) -> Event { :spoke(Speech { speaker, seconds }) }
pub fn granted_reply(speaker: Str) -> Event { :granted_reply(Mention { speaker }) }
pub fn raised_hand(speaker: Str) -> Event { :raised_hand(Mention { speaker }) }
pub fn withdrew(speaker: Str) -> Event { :withdrew(Mention { speaker }) }

pub fn yielded(group: Str, seconds: Int, take to: Name? = none) -> Event {
  :yielded(Yield { group, seconds, to })
}

// On each of the two items, Red gets 360 seconds, Blue 240 and Green 120. A member's initial is
// their group's.
pub fn sample_plan(requests: [Request] = []) -> Plan {
  Plan {
    length_seconds: 1440,
    groups: [
      Group { name: "Green", seats: 10 },
      Group { name: "Red", seats: 50 },
      Group { name: "Blue", seats: 30 },
    ],
    agenda: [Item { title: "Budget" }, Item { title: "Fisheries" }],
    members: [
      Member { name: "Rita", group: "Red" },
      Member { name: "Rui", group: "Red" },
      Member { name: "Rosa", group: "Red" },
      Member { name: "Bea", group: "Blue" },
      Member { name: "Bo", group: "Blue" },
      Member { name: "Gus", group: "Green" },
      Member { name: "Gia", group: "Green" },
    ],
    requests,
    rules: Rules { base_seconds: 60 },
  }
}

// The first `groups` of Red, Blue and Green have 10 seats each, and the first `items` of One and
// Two have equal weights. Names in A are Red's, in B Blue's, and in G Green's. The members are a
// few regulars and anyone else who has a request, and each of them has `delay`, if it's given.
pub fn even_plan(
  length_seconds: Int,
  requests: [Request] = [],
  groups: Int = 3,
  items: Int = 1,
  delay: Int? = none,
) -> Plan {
  var plan = Plan {
    length_seconds,
    groups: ["Red", "Blue", "Green"][..groups].map(name => Group { name, seats: 10 }),
    agenda: ["One", "Two"][..items].map(title => Item { title }),
    requests,
  }

  regulars: List<Name> = ["Ana", "Abe", "Al", "Amy", "Ben", "Bob", "Gus"]
  for name in regulars + requests.map(asked => asked.speaker) {
    position = "ABG".find(name[0]) else panic("a name starts with A, B or G")
    group = plan.groups.get(position) else continue
    if plan.members.any(member => member.name == name) { continue }

    plan.members.push(Member { name, group: group.name })
    if delay is some(seconds) { set_delay(edit plan, name, seconds) }
  }

  plan
}

// Gives a member a language of their own.
pub fn set_delay(edit plan: Plan, name: Str, seconds: Int) {
  edit member = plan.members.first_where(member => member.name == name) else panic("it's listed")
  member.language = name
  plan.rules.interpretation.delay_seconds[name] = seconds
}

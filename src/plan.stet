// What the plenary staff supply before a sitting. Its parts refer to each other by name.
import json { Json }
import ./shares { Seconds }

pub type Name = Text where not it.is_blank(), "can't be blank"
pub type Count = Int where it >= 0
pub type Positive = Int where it >= 1

pub data Plan {
  length_seconds: Positive,
  groups: List<Group>,
  agenda: List<Item>,
  members: List<Member> = [],
  requests: List<Request> = [],  // Each item opens with its requests getting time in this order.
  rules: Rules = Rules {},
}

pub data Group { name: Name, seats: Positive }
pub data Item { title: Name, weight: Positive = 1 }
pub data Member { name: Name, group: Name, language: Name? = none }

pub data Request {
  speaker: Name,
  item: Name,
  seconds: Positive,
  last_word: Bool = false,  // It's heard at the very end of its item, which can have only one.
}

pub data Rules {
  base_seconds: Seconds = 0,  // Every group gets this on every item, whatever its size.
  shortest_speech_seconds: Positive = 60,  // A speaker waits rather than be cut to less.
  interpretation: Interpretation = Interpretation {},
  replies: Replies = Replies {},
  floor: Floor = Floor {},
}

pub data Interpretation {
  // For each language, how long the house waits after a speech for the interpreters to finish. A
  // member with no language needs no wait.
  delay_seconds: Map<Text, Seconds> = Map(),
  // The reserve that the sitting opens with. A closing or a yield may add to what's left of it, but
  // takes none of it until the sitting ends. If it's left out, the library sizes one.
  reserve_seconds: Seconds? = none,
}

// The house reserves `seconds` for each of `per_item` replies on every item.
pub data Replies { seconds: Positive = 60, per_item: Count = 0, timing: Timing = :next }

// When a reply is heard.
pub type Timing = next | end_of_item

// An item allows `per_item` floor turns of up to `seconds` each, for those who wait or have raised
// a hand. They're heard in spare time, so nothing is reserved for them.
pub data Floor { seconds: Positive = 60, per_item: Count = 0 }

pub Plan is Json

pub fn Plan.seats(self) -> List<Int> { @groups.map(group => Int(group.seats)) }
pub fn Plan.weights(self) -> List<Int> { @agenda.map(item => Int(item.weight)) }

pub fn Plan.longest_delay(self) -> Int {
  spec delays = @rules.interpretation.delay_seconds.values()

  claim result >= 0 and delays.all(delay => delay <= result)
  claim result == 0 or delays.any(delay => delay == result)

  @rules.interpretation.delay_seconds.values().max() else 0
}

pub spec fn Plan.has_group(self, name: Str) -> Bool {
  any group in @groups { group.name == name }
}

pub spec fn Plan.has_item(self, title: Str) -> Bool {
  any item in @agenda { item.title == title }
}

pub spec fn Plan.has_member(self, name: Str) -> Bool {
  any member in @members { member.name == name }
}

// There's a group and an item, no name is listed twice, and each member's group and language are
// listed.
pub spec fn Plan.has_valid_lists(self) -> Bool {
  @groups.size > 0
    and @agenda.size > 0
    and (every a in 0..@groups.size, b in 0..a { @groups[b].name != @groups[a].name })
    and (every a in 0..@agenda.size, b in 0..a { @agenda[b].title != @agenda[a].title })
    and (every a in 0..@members.size, b in 0..a { @members[b].name != @members[a].name })
    and every member in @members {
      @has_group(member.group)
        and if member.language is some(language) {
          @rules.interpretation.delay_seconds.has(language)
        } else {
          true
        }
    }
}

// Each request's speaker and item are listed, and no item has two last words.
pub spec fn Plan.has_valid_requests(self) -> Bool {
  (every request in @requests { @has_member(request.speaker) and @has_item(request.item) })
    and every item in @agenda {
      @requests.count(request => request.last_word and request.item == item.title) <= 1
    }
}

pub type Kind = group | item | member | language

// Why a plan can't be used.
pub type PlanError =
  | no_groups
  | no_items
  | duplicate(Kind, Text)
  | unknown(Kind, Text)
  | too_short
  | two_last_words(Text)  // This holds the item's title.

pub PlanError is Shown {
  fn text(self) -> Text {
    match self {
      :no_groups => "the plan has no groups"
      :no_items => "the agenda is empty"
      :duplicate(kind, name) => "the {kind.name} \"{name}\" is listed twice"
      :unknown(kind, name) => "the {kind.name} \"{name}\" isn't listed"
      :too_short => "the sitting is too short for the base allowances and the reserves"
      :two_last_words(title) => "the item \"{title}\" has more than one last word"
    }
  }
}

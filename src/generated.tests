// Generated plans and events, for the tests that play whole sittings.
import ./events { Event }
import ./plan { Floor, Group, Item, Member, Plan, Positive, Replies, Request, Timing }
import ./report { Report }
import ./samples { granted_reply, raised_hand, request, spoke, withdrew, yielded }

pub type Short = Int where 1 <= it <= 300
type Few = Int where 0 <= it <= 3
type ToShare = Int where 0 <= it <= 2400
type MemberNumber = Int where 0 <= it < 7

// A plan has up to five groups and five items. A position that's past the last wraps around.
type Position = Int where 0 <= it < 5

// The generated parts of a plan.
pub data Setup {
  last_group: Position,
  last_item: Position,
  seats: [Short; 5],
  weights: [Short; 5],
  to_share: ToShare,  // What the base allowances, the replies and a fixed reserve leave.
  base: Few,
  shortest: Short,
  members: [(Position, Few); 7],  // Each one's group, and how long their delay is.
  reserve: Few?,
  replies: Few,
  timing: Timing,
  floor_turns: Few,
  floor_seconds: Short,
  requests: List<(MemberNumber, Position, Short)>,
  last_words: [Position?; 5],  // Which of each item's requests is marked. This wraps around too.
}

pub fn Setup.plan(self) -> Plan {
  groups = List.filled_by(@last_group + 1, at => Group { name: "group {at}", seats: @seats[at] })
  agenda = List.filled_by(@last_item + 1, at => Item { title: "item {at}", weight: @weights[at] })
  needed = (@base * 10 * groups.size + @replies * 30) * agenda.size + (@reserve else 0) * 10
  var plan = Plan { length_seconds: max(needed + @to_share, 1), groups, agenda }
  for at, (position, delay) in @members {
    group = groups[position % groups.size].name
    plan.members.push(Member { name: "member {at}", group, language: "language {at}" })
    plan.rules.interpretation.delay_seconds["language {at}"] = delay * 3
  }

  plan.rules.base_seconds = @base * 10
  plan.rules.shortest_speech_seconds = @shortest
  plan.rules.interpretation.reserve_seconds = @reserve.map(tens => tens * 10)
  plan.rules.replies = Replies { seconds: 30, per_item: @replies, timing: @timing }
  plan.rules.floor = Floor { seconds: @floor_seconds, per_item: @floor_turns }
  for (member, item, seconds) in @requests {
    title = agenda[item % agenda.size].title
    plan.requests.push(request(plan.members[member].name, title, seconds))
  }

  for item, choice in @last_words {
    asked =
      List.filled_by(@requests.size, at => at).filter(at => @requests[at].1 % agenda.size == item)
    if choice is some(nth) and not asked.is_empty() {
      plan.requests[asked[nth % asked.size]].last_word = true
    }
  }

  plan
}

type Followers = Int where 0 <= it <= 8
type Brief = Int where 1 <= it <= 40

// A plan in which time is short, and brief requests can pass longer ones.
pub data Crowd {
  setup: Setup,
  followers: [Followers; 3],  // How many brief requests follow each of the first three.
  brief: Brief,
}

// Each request is from a member of its own, so that a report tells them apart.
pub fn Crowd.plan(self) -> Plan {
  var plan = Setup {
    ..@setup,
    last_group: @setup.last_group % 3,
    last_item: @setup.last_item % 2,
    to_share: @setup.to_share / 3,
    requests: @setup.requests.first_items(8),
  }.plan()

  var speakers = List<Member>()
  for at, asked in replace(edit plan.requests, []) {
    member = plan.members[@setup.requests[at].0]
    follower = request(asked.speaker, asked.item, @brief)
    for each_one in [asked] + List.filled(@followers.get(at) else 0, follower) {
      name = "speaker {speakers.size}"
      speakers.push(Member { ..member, name })
      plan.requests.push(Request { ..each_one, speaker: name })
    }
  }

  plan.members = speakers + plan.members
  plan
}

// Every member who may raises a hand, and then `steps` follow.
pub fn after_all_hands(steps: [Step]) -> List<Step> {
  List.filled_by(7, member => Step.raises_hand(member)) + steps
}

pub type Step =
  | next_speaks(Short)
  | next_overruns(Short)
  | speaks(MemberNumber, Short)
  | last_speaks(Short)  // That's the last word or a floor turn, if the item has any.
  | withdraws(MemberNumber)
  | replies(MemberNumber)
  | raises_hand(MemberNumber)
  | yields(Position, Short, Position?)
  | yields_all(Position, Position?)
  | closes
  | names_a_stranger(Stranger)

type Stranger = speaks | withdraws | replies | raises_hand | yields | receives

// Returns none if the step needs a next speaker or time to yield, and there isn't any. An
// overrun lasts `long_speech`, if that's given.
pub fn Step.event(self, plan: Plan, report: Report, long_speech: Positive? = none) -> Event? {
  next = report.running_order.first()?.turns.first()
  match self {
    :next_speaks(seconds) => spoke((try next).speaker, seconds)
    :next_overruns(extra) =>
      spoke((try next).speaker, long_speech else (try next).seconds + extra * 4)
    :speaks(member, seconds) => spoke(plan.members[member].name, seconds)
    :last_speaks(seconds) =>
      spoke((try report.running_order.first()?.turns.last()).speaker, seconds)
    :withdraws(member) => withdrew(plan.members[member].name)
    :replies(member) => granted_reply(plan.members[member].name)
    :raises_hand(member) => raised_hand(plan.members[member].name)
    :yields(group, seconds, to) =>
      yielded(group_at(plan, group).name, seconds, to.map(other => group_at(plan, other).name))
    :yields_all(group, to) => {
      all = report.groups[group % plan.groups.size].on_this_item
      if all == 0 { return none }
      yielded(group_at(plan, group).name, all, to.map(other => group_at(plan, other).name))
    }
    :closes => :closed
    :names_a_stranger(:speaks) => spoke("stranger", 1)
    :names_a_stranger(:withdraws) => withdrew("stranger")
    :names_a_stranger(:replies) => granted_reply("stranger")
    :names_a_stranger(:raises_hand) => raised_hand("stranger")
    :names_a_stranger(:yields) => yielded("stranger", 1)
    :names_a_stranger(:receives) => yielded(plan.groups[0].name, 1, to: "stranger")
  }
}

fn group_at(plan: Plan, position: Position) -> Group { plan.groups[position % plan.groups.size] }

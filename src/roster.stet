// Checks a plan's names, and turns them into positions in its lists.
import ./plan { Kind, Member, Plan, PlanError, Positive, Request }
import ./shares { Seconds }

// `delay` is the time for interpretation that follows each of the member's speeches.
pub data Speaker { member: Size, group: Size, delay: Seconds = 0 }

pub type BidKind = ordinary | last_word | reply

// A request to speak or a right of reply that hasn't been heard yet.
pub data Bid { speaker: Speaker, seconds: Positive, kind: BidKind = :ordinary }

// A request is for a speech, which its group pays for.
pub fn Bid.is_request(self) -> Bool {
  claim result == (@kind == :ordinary or @kind == :last_word)

  @kind != :reply
}

pub type Roster {
  groups: Map<Text, Size>,
  items: Map<Text, Size>,
  members: Map<Text, Size>,
  speakers: List<Speaker>,
}

// Says that `speaker` has the group and the delay that the plan gives their member.
pub spec fn Speaker.is_in(self, plan: Plan) -> Bool {
  @member < plan.members.size
    and @group < plan.groups.size
    and plan.groups[@group].name == plan.members[@member].group
    and match plan.members[@member].language {
      some(language) => plan.rules.interpretation.delay_seconds.get(language) == @delay
      none => @delay == 0
    }
}

// Says that each of the plan's groups, items and members is found by its name, and nothing else is.
pub spec fn Roster.is_of(self, plan: Plan) -> Bool {
  (every at, group in plan.groups { @groups.get(group.name) == at })
    and (every name, at in @groups { at < plan.groups.size and plan.groups[at].name == name })
    and (every at, item in plan.agenda { @items.get(item.title) == at })
    and (every title, at in @items { at < plan.agenda.size and plan.agenda[at].title == title })
    and (every at, member in plan.members { @members.get(member.name) == at })
    and (every name, at in @members { at < plan.members.size and plan.members[at].name == name })
    and @speakers.size == plan.members.size
    and every at, speaker in @speakers { speaker.member == at and speaker.is_in(plan) }
}

pub fn Roster.new(plan: Plan) -> Roster {
  claim succeeds == plan.has_valid_lists()
  claim if succeeds { result.is_of(plan) }

  if plan.groups.is_empty() { fail PlanError.no_groups }
  if plan.agenda.is_empty() { fail PlanError.no_items }

  groups = positions(:group, plan.groups.map(group => group.name[..]))
  items = positions(:item, plan.agenda.map(item => item.title[..]))
  members = positions(:member, plan.members.map(member => member.name[..]))
  var speakers = List<Speaker>()
  for at, member in plan.members {
    group = groups.get(member.group) else fail PlanError.unknown(:group, member.group)
    speakers.push(Speaker { member: at, group, delay: delay_of(member, plan) })
  }

  Roster { groups, items, members, speakers }
}

pub fn Roster.group(self, name: Str) -> Size? { try @groups.get(name) }

pub fn Roster.speaker(self, name: Str) -> Speaker? { @speakers[try @members.get(name)] }

// Says that `queue` has just the requests for `item`, in their order, each with its own speaker,
// seconds and mark.
pub spec fn is_queue_of(queue: [Bid], item: Int, requests: [Request], plan: Plan) -> Bool {
  asked = requests.filter(request => request.item == plan.agenda[item].title)
  queue.size == asked.size and every at, bid in queue {
    plan.members[bid.speaker.member].name == asked[at].speaker
      and bid.seconds == asked[at].seconds
      and bid.kind == if asked[at].last_word { :last_word } else { :ordinary }
  }
}

// Sorts the plan's requests into a queue for each agenda item.
pub fn Roster.queues(self, plan: Plan) -> List<List<Bid>> {
  proved require @is_of(plan)

  claim succeeds == plan.has_valid_requests()
  claim if succeeds { result.size == plan.agenda.size }
  claim if succeeds {
    every queue in result {
      every bid in queue { bid.speaker.is_in(plan) and bid.is_request() }
    }
  }

  claim if succeeds {
    every item, queue in result { is_queue_of(queue, item, plan.requests, plan) }
  }

  claim if succeeds {
    every queue in result { queue.count(bid => bid.kind == :last_word) <= 1 }
  }

  var queues = List.filled(plan.agenda.size, List<Bid>())
  for done, request in plan.requests {
    invariant every item, queue in queues { is_queue_of(queue, item, plan.requests[..done], plan) }
    invariant every item, queue in queues {
      queue.count(bid => bid.kind == :last_word)
        == plan.requests[..done].count(
          asked => asked.last_word and asked.item == plan.agenda[item].title
        )
        <= 1
    }

    speaker = @speaker(request.speaker) else fail PlanError.unknown(:member, request.speaker)
    item = @items.get(request.item) else fail PlanError.unknown(:item, request.item)
    if request.last_word and queues[item].any(bid => bid.kind == :last_word) {
      fail PlanError.two_last_words(request.item)
    }

    kind: BidKind = if request.last_word { :last_word } else { :ordinary }
    queues[item].push(Bid { speaker, seconds: request.seconds, kind })
  }

  queues
}

fn delay_of(member: Member, plan: Plan) -> Seconds {
  language = member.language else return 0
  plan.rules.interpretation.delay_seconds.get(language)
    else fail PlanError.unknown(:language, language)
}

fn positions(kind: Kind, names: [Str]) -> Map<Text, Size> {
  claim succeeds == every at in 0..names.size {
    every before in 0..at { names[before] != names[at] }
  }

  claim if succeeds {
    every at, name in names { result.get(name) == at }
  }

  claim if succeeds {
    every name, at in result { at < names.size and names[at] == name }
  }

  var by_name = Map<Text, Size>()
  for at, name in names {
    prove if by_name.get(name) is some(first) { first < at and names[first] == names[at] }
    if by_name.has(name) { fail PlanError.duplicate(kind, name) }
    by_name[name] = at
  }

  by_name
}

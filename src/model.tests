// A slow, plain sitting, written from README.md and NOTES.md. It shares only types with the
// library, and has to stay that way, or one slip would change both.
import ./generated { Setup }
import ./plan { Member, Plan }
import ./report { Debate, GroupTime, Report, ReservedTime, Turn, Waiting }
import ./roster { Purpose }
import ./sitting { Sitting }

// A request or a reply that's still to be heard.
data Ask { speaker: Text, item: Int, seconds: Int, purpose: Purpose }

data Model {
  plan: Plan,
  item: Int = 0,
  left: List<List<Int>>,  // Each group's time on each item.
  spent: List<Int>,
  interpretation: ReservedTime,
  replies: ReservedTime,
  unused: Int = 0,
  asks: List<Ask>,
  heard: List<Int> = [],  // The groups that have spoken on this item, in order.
}

fn numbers(count: Int) -> List<Int> { List.filled_by(count, number => number) }

// Rounds each share down, and then hands out the odd seconds one at a time.
fn in_proportion(total: Int, weights: [Int]) -> List<Int> {
  whole = weights.sum()
  var parts = weights.map(weight => total * weight / whole)
  while parts.sum() < total {
    behind = numbers(weights.size).sorted_by(at => parts[at] * whole - total * weights[at])
    parts[behind[0]] += 1
  }

  parts
}

fn Model.member(self, name: Str) -> Member {
  @plan.members.first_where(member => member.name == name) else panic("the member is listed")
}

fn Model.group(self, name: Str) -> Int {
  @plan.groups.find_where(group => group.name == name) else panic("the group is listed")
}

fn Model.group_of(self, speaker: Str) -> Int { @group(@member(speaker).group) }

fn Model.delay_of(self, speaker: Str) -> Int {
  language = @member(speaker).language else return 0
  @plan.rules.interpretation.delay_seconds[language]
}

fn Model.longest_delay(self) -> Int {
  @plan.rules.interpretation.delay_seconds.values().max() else 0
}

// What the base allowances and the replies leave.
fn spare_seconds(plan: Plan) -> Int {
  rules = plan.rules
  per_item = rules.base_seconds * plan.groups.size + rules.replies.per_item * rules.replies.seconds
  plan.length_seconds - per_item * plan.agenda.size
}

// Opens a sitting that keeps `reserve` for interpretation.
fn Model.new(plan: Plan, reserve: Int) -> Model {
  rules = plan.rules
  weights = plan.agenda.map(item => Int(item.weight))
  shares = in_proportion(spare_seconds(plan) - reserve, plan.groups.map(group => Int(group.seats)))
  for_replies = rules.replies.seconds * rules.replies.per_item * plan.agenda.size
  Model {
    plan,
    left: shares.map(share => in_proportion(share, weights).map(part => rules.base_seconds + part)),
    spent: List.filled(plan.groups.size, 0),
    interpretation: ReservedTime { spent: 0, remaining: reserve },
    replies: ReservedTime { spent: 0, remaining: for_replies },
    asks: plan.requests.map(request => Ask {
      speaker: request.speaker,
      item: plan.agenda.find_where(item => item.title == request.item) else panic("it's listed"),
      seconds: request.seconds,
      purpose: :speech,
    }),
  }
}

// Who gets time on each remaining item, in the order that they asked, with replies first.
fn Model.lists(self, for_interpretation: Int) -> List<Debate> {
  var debates = List<Debate>(), given = List<Turn>()
  for item in @item..@plan.agenda.size {
    var debate = Debate { title: @plan.agenda[item].title, turns: [], waiting: [] }
    for ask in @asks.filter(ask => ask.item == item).sorted_by(ask => ask.purpose != :reply) {
      Ask { speaker, purpose, .. } = ask
      group = @member(speaker).group
      interpretation = @delay_of(speaker)
      alike = given.filter(turn => turn.purpose == purpose)
      available = match purpose {
        :reply => @replies.remaining - alike.sum(turn => turn.seconds)
        :speech => @left[@group(group)][..item + 1].sum()
          - alike.filter(turn => turn.group == group).sum(turn => turn.seconds)
      }

      waiting = Waiting { speaker, group, purpose, seconds: ask.seconds, lacks: :speaking_time }
      if available < ask.seconds and available < @plan.rules.shortest_speech_seconds {
        debate.waiting.push(waiting)
      } else if given.sum(turn => turn.interpretation) + interpretation > for_interpretation {
        debate.waiting.push(Waiting { ..waiting, lacks: :interpretation_time })
      } else {
        seconds = min(ask.seconds, available)
        turn = Turn { starts_at: 0, speaker, group, purpose, seconds, interpretation }
        debate.turns.push(turn)
        given.push(turn)
      }
    }

    debates.push(debate)
  }

  debates
}

fn Model.in_speaking_order(self, turns: [Turn], take heard: List<Int>) -> List<Turn> {
  var pending = turns.filter(turn => turn.purpose == :speech), speeches = List<Turn>()
  while not pending.is_empty() {
    groups = pending.map(turn => @group(turn.group))
    next = groups.find_min_by(group => {
      has_most = groups.count(other => other == group) * 2 > groups.size and heard.last() != group
      last_spoke = heard.find_last_where(other => other == group) else -1
      (not has_most, last_spoke, -@plan.groups[group].seats, group)
    }) else panic("a speech is left")

    heard.push(groups[next])
    speeches.push(pending.remove(next))
  }

  replies = turns.filter(turn => turn.purpose == :reply)
  if @plan.rules.replies.timing == :next { replies + speeches } else { speeches + replies }
}

fn Model.elapsed(self) -> Int { @spent.sum() + @interpretation.spent + @replies.spent }

fn Model.running_order(self) -> List<Debate> {
  var debates = @lists(@interpretation.remaining + @unused), clock = @elapsed()
  for ahead, edit debate in debates {
    debate.turns = @in_speaking_order(debate.turns, if ahead == 0 { @heard } else { List() })
    for edit turn in debate.turns {
      turn.starts_at = clock
      clock += turn.seconds + turn.interpretation
    }
  }

  debates
}

fn Model.report(self) -> Report {
  Report {
    length: @plan.length_seconds,
    allotted: @spent.sum() + @left.sum(by_item => by_item.sum()),
    reserved: [@interpretation, @replies].sum(reserve => reserve.spent + reserve.remaining),
    unused: @unused,
    elapsed: @elapsed(),
    groups: List.filled_by(@left.size, group => GroupTime {
      name: @plan.groups[group].name,
      spent: @spent[group],
      remaining: @left[group].sum(),
      on_this_item: @left[group].get(@item) else 0,
    }),
    interpretation: @interpretation,
    replies: @replies,
    running_order: @running_order(),
  }
}

// The sizes that the reserve for interpretation may have. It covers `replies`, and the longest
// `delays` for some number of speakers. That number is enough for those who are then listed and one
// more from each group, and one fewer wouldn't be. `keeping` gives the sitting with each reserve.
fn fair_reserves(
  pool: Int,
  delays: [Int],
  for_replies: Int,
  keeping: fn(Int) -> Model,
) -> List<Int> {
  var reserves = List<Int>(), fewer_would_do = false
  for speakers in 0..=delays.size {
    reserve = min(for_replies + delays.sorted().last_items(speakers).sum(), pool)
    model = keeping(reserve)
    listed = model.lists(Int.max_value()).sum(debate => debate.turns.size)
    is_enough = speakers >= min(listed + model.plan.groups.size, delays.size)
    if is_enough and not fewer_would_do { reserves.push(reserve) }
    fewer_would_do = is_enough
  }

  reserves
}

// The rules can allow more than one size of reserve, so the model takes the library's if it's fair.
fn model_of(opened: Sitting) -> Model {
  plan = opened.plan
  reserve = opened.ledger.interpretation.left
  model = Model(plan, reserve)
  if plan.rules.interpretation.reserve_seconds is some(fixed) {
    expect reserve == fixed
  } else {
    delays = List.filled(plan.requests.size, model.longest_delay())
    for_replies = plan.rules.replies.per_item * plan.agenda.size * model.longest_delay()
    fair = fair_reserves(spare_seconds(plan), delays, for_replies, kept => Model(plan, kept))
    expect fair.has(reserve)
  }

  model
}

fn expect_same(sitting: Sitting, model: Model) {
  expect sitting.ledger.accounts.map(account => account.by_item) == model.left
  expect Report(sitting) == model.report()
}

test "a sitting opens as the model does" (setup: Setup) {
  sitting = Sitting(setup.plan())
  expect_same(sitting, model_of(sitting))
}

test "a plan is accepted just if its allowances and reserves fit" (setup: Setup) {
  var plan = setup.plan()
  needed =
    plan.length_seconds - spare_seconds(plan) + (plan.rules.interpretation.reserve_seconds else 0)
  plan.length_seconds = max(needed, 1)
  expect Sitting(plan) succeeds
  if needed > 1 {
    expect Sitting(Plan { ..plan, length_seconds: needed - 1 }) fails :too_short
  }
}

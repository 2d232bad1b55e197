// A slow, plain sitting that follows README.md and NOTES.md. It shares only types with the
// library, and has to stay that way, or one slip would change both.
import ./calls { Purpose }
import ./events { Event, Refusal, Yield }
import ./generated { Crowd, Setup, Step }
import ./plan { Member, Plan, Request }
import ./report { Debate, GroupTime, Report, ReservedTime, Turn, Waiting }
import ./sitting { Sitting }

// A request or a reply that's still to be heard. `number` is a request's place in the plan.
data Ask {
  speaker: Text,
  item: Int,
  seconds: Int,
  purpose: Purpose,
  last_word: Bool = false,
  number: Int? = none,
}

// An item's list before it's put in order. `last_word` is a position in its turns, and `unlisted`
// has the asks that wait.
data Listing { debate: Debate, last_word: Int?, unlisted: List<Ask> }

data Model {
  plan: Plan,
  item: Int = 0,
  left: List<List<Int>>,  // Each group's time on each item.
  spent: List<Int>,
  overran: List<Int>,
  from_floor: List<Int>,  // What each group has spoken within its floor turns.
  interpretation: ReservedTime,
  replies: ReservedTime,
  unused: Int = 0,
  asks: List<Ask>,
  hands: List<Text> = [],
  granted: Int = 0,  // The replies on this item, unless they were withdrawn.
  floor_heard: Int = 0,
  heard: List<Int> = [],  // The groups that have spoken on this item, in order.
}

fn numbers(count: Int) -> List<Int> { List.filled_by(count, number => number) }

// Rounds each share down, and then hands out the odd seconds one at a time.
fn in_proportion(total: Int, weights: [Int]) -> List<Int> {
  whole = weights.sum()
  var parts = weights.map(weight => total * weight / whole)
  while parts.sum() < total {
    behind = numbers(weights.size).sorted_by(at => parts[at] * whole - total * weights[at])
    parts[behind[0]] += 1
  }

  parts
}

fn Model.has_member(self, name: Str) -> Bool { @plan.members.any(member => member.name == name) }
fn Model.has_group(self, name: Str) -> Bool { @plan.groups.any(group => group.name == name) }

fn Model.member(self, name: Str) -> Member {
  @plan.members.first_where(member => member.name == name) else panic("the member is listed")
}

fn Model.group(self, name: Str) -> Int {
  @plan.groups.find_where(group => group.name == name) else panic("the group is listed")
}

fn Model.group_of(self, speaker: Str) -> Int { @group(@member(speaker).group) }

fn Model.delay_of(self, speaker: Str) -> Int {
  language = @member(speaker).language else return 0
  @plan.rules.interpretation.delay_seconds[language]
}

fn Model.longest_delay(self) -> Int {
  @plan.rules.interpretation.delay_seconds.values().max() else 0
}

// What the base allowances and the replies leave.
fn seconds_to_divide(plan: Plan) -> Int {
  rules = plan.rules
  per_item = rules.base_seconds * plan.groups.size + rules.replies.per_item * rules.replies.seconds
  plan.length_seconds - per_item * plan.agenda.size
}

// Opens a sitting that keeps `reserve` for interpretation.
fn Model.new(plan: Plan, reserve: Int) -> Model {
  rules = plan.rules
  weights = plan.agenda.map(item => Int(item.weight))
  shares =
    in_proportion(seconds_to_divide(plan) - reserve, plan.groups.map(group => Int(group.seats)))
  for_replies = rules.replies.seconds * rules.replies.per_item * plan.agenda.size
  Model {
    plan,
    left: shares.map(share => in_proportion(share, weights).map(part => rules.base_seconds + part)),
    spent: List.filled(plan.groups.size, 0),
    overran: List.filled(plan.groups.size, 0),
    from_floor: List.filled(plan.groups.size, 0),
    interpretation: ReservedTime { spent: 0, remaining: reserve },
    replies: ReservedTime { spent: 0, remaining: for_replies },
    asks: numbers(plan.requests.size).map(number => {
      Request { speaker, item: title, seconds, last_word } = plan.requests[number]
      item = plan.agenda.find_where(listed => listed.title == title) else panic("it's listed")
      Ask { speaker, item, seconds, purpose: :speech, last_word, number }
    }),
  }
}

// Who gets time on each remaining item, in the order of `asks`, with replies first.
fn Model.lists(self, for_interpretation: Int) -> List<Listing> {
  var listings = List<Listing>(), given = List<Turn>()
  for item in @item..@plan.agenda.size {
    var debate = Debate { title: @plan.agenda[item].title, turns: [], waiting: [] }
    var last_word: Int? = none, unlisted = List<Ask>()
    for ask in @asks.filter(ask => ask.item == item).sorted_by(ask => ask.purpose != :reply) {
      Ask { speaker, purpose, .. } = ask
      group = @member(speaker).group
      interpretation = @delay_of(speaker)
      alike = given.filter(turn => turn.purpose == purpose)
      available = if purpose == :reply {
        @replies.remaining - alike.sum(turn => turn.seconds)
      } else {
        @left[@group(group)][..item + 1].sum()
          - alike.filter(turn => turn.group == group).sum(turn => turn.seconds)
      }

      waiting = Waiting { speaker, group, purpose, seconds: ask.seconds, lacks: :speaking_time }
      if available < ask.seconds and available < @plan.rules.shortest_speech_seconds {
        debate.waiting.push(waiting)
        unlisted.push(ask)
      } else if given.sum(turn => turn.interpretation) + interpretation > for_interpretation {
        debate.waiting.push(Waiting { ..waiting, lacks: :interpretation_time })
        unlisted.push(ask)
      } else {
        seconds = min(ask.seconds, available)
        turn = Turn { starts_at: 0, speaker, group, purpose, seconds, interpretation }
        if ask.last_word { last_word = debate.turns.size }
        debate.turns.push(turn)
        given.push(turn)
      }
    }

    listings.push(Listing { debate, last_word, unlisted })
  }

  listings
}

// Orders all but the `last_word`, which will follow.
fn Model.in_speaking_order(
  self,
  turns: [Turn],
  last_word: Turn?,
  take heard: List<Int>,
) -> List<Turn> {
  var pending = turns.filter(turn => turn.purpose == :speech), speeches = List<Turn>()
  while not pending.is_empty() {
    groups = pending.map(turn => @group(turn.group))
    next = groups.find_min_by(group => {
      own = groups.count(other => other == group)
      is_last = last_word is some(turn) and @group(turn.group) == group
      has_most = own + (if is_last { 1 } else { 0 }) > groups.size - own and heard.last() != group
      last_spoke = heard.find_last_where(other => other == group) else -1
      (not has_most, last_spoke, -@plan.groups[group].seats, group)
    }) else panic("a speech is left")

    heard.push(groups[next])
    speeches.push(pending.remove(next))
  }

  replies = turns.filter(turn => turn.purpose == :reply)
  if @plan.rules.replies.timing == :next { replies + speeches } else { speeches + replies }
}

fn Model.waiting_hands(self) -> List<Waiting> {
  @hands.map(speaker => Waiting {
    speaker,
    group: @member(speaker).group,
    purpose: :floor,
    seconds: @plan.rules.floor.seconds,
    lacks: :floor_turn,
  })
}

fn Model.listed_turns(self) -> List<Turn> {
  @lists(@interpretation.remaining + @unused).flat_map(listing => listing.debate.turns)
}

// Each group's spare time, but none for the group `except`.
fn Model.spare_times(self, listed: [Turn], except: Int? = none) -> List<Int> {
  speeches = listed.filter(turn => turn.purpose == :speech)
  numbers(@left.size).map(group => {
    own = speeches.filter(turn => @group(turn.group) == group).sum(turn => turn.seconds)
    if except == group { 0 } else { @left[group].sum() - own }
  })
}

fn Model.spare_in_house(self, listed: [Turn]) -> Int {
  held = listed.sum(turn => turn.interpretation) + @replies_to_come() * @longest_delay()
  max(@interpretation.remaining + @unused - held, 0)
}

fn Model.take_backwards(edit self, group: Int, seconds: Int) {
  var owed = seconds
  for item in reverse 0..@plan.agenda.size { pay(edit owed, edit @left[group][item]) }
}

// Returns false if the groups other than `group` don't have `owed` to spare.
fn Model.take_from_others(edit self, listed: [Turn], group: Int, owed: Int) -> Bool {
  theirs = @spare_times(listed, except: group)
  if owed > theirs.sum() { return false }
  if owed > 0 {
    for other, part in in_proportion(owed, theirs) { @take_backwards(other, part) }
  }

  true
}

// The sitting once `seconds` of a floor turn are paid for, or none if they can't be.
fn Model.after_floor_turn(self, listed: [Turn], speaker: Str, seconds: Int) -> Model? {
  group = @group_of(speaker)
  delay = @delay_of(speaker)
  var next = copy self
  next.interpretation.spent += delay
  next.spent[group] += seconds
  next.from_floor[group] += seconds
  next.floor_heard += 1

  var from_house = min(delay, @spare_in_house(listed))
  if not next.take_from_others(listed, group, delay - from_house) { return none }
  pay(edit from_house, edit next.interpretation.remaining)
  pay(edit from_house, edit next.unused)

  own = min(seconds, next.spare_times(listed)[group])
  next.take_backwards(group, own)
  unused = min(seconds - own, min(next.unused, next.spare_in_house(listed)))
  next.unused -= unused
  if not next.take_from_others(listed, group, seconds - own - unused) { return none }
  next
}

fn Model.floor_length(self, asked: Int) -> Int { min(asked, @plan.rules.floor.seconds) }

fn Model.has_had_more(self, group: Int, other: Int) -> Bool {
  (@overran[group] + @from_floor[group]) * @plan.groups[other].seats
    > (@overran[other] + @from_floor[other]) * @plan.groups[group].seats
}

// Adds the hands and the floor turns to the current item, by hearing each turn in a copy.
fn Model.open_floor(self, edit debate: Debate) {
  debate.waiting += @waiting_hands()
  listed = @listed_turns()
  var heard = copy self
  while heard.floor_heard < @plan.rules.floor.per_item {
    able = debate.waiting.filter(wait => {
      wait.purpose != :reply
        and heard.after_floor_turn(listed, wait.speaker, @floor_length(wait.seconds)) is not none
    })

    groups = able.map(wait => @group(wait.group))
    lowest = groups.filter(group => not groups.any(other => heard.has_had_more(group, other))).min()
      else return
    wait = able[groups.find(lowest) else panic("it's one of them")]
    _ = debate.waiting.remove(debate.waiting.find(wait) else panic("it's one of them"))

    Waiting { speaker, group, .. } = wait
    seconds = @floor_length(wait.seconds)
    interpretation = @delay_of(speaker)
    debate.turns.push(Turn {
      starts_at: 0,
      speaker,
      group,
      purpose: :floor,
      seconds,
      interpretation,
    })

    heard = heard.after_floor_turn(listed, speaker, seconds) else panic("it can be paid for")
  }
}

fn Model.elapsed(self) -> Int { @spent.sum() + @interpretation.spent + @replies.spent }

fn Model.running_order(self) -> List<Debate> {
  var debates = List<Debate>(), clock = @elapsed()
  for ahead, listing in @lists(@interpretation.remaining + @unused) {
    var debate = copy listing.debate
    last_word: Turn? = if listing.last_word is some(at) { debate.turns.remove(at) } else { none }
    debate.turns =
      @in_speaking_order(debate.turns, last_word, if ahead == 0 { @heard } else { List() })
    if ahead == 0 { @open_floor(edit debate) }
    if last_word is some(turn) { debate.turns.push(turn) }
    for edit turn in debate.turns {
      turn.starts_at = clock
      clock += turn.seconds + turn.interpretation
    }

    debates.push(debate)
  }

  debates
}

fn Model.report(self) -> Report {
  Report {
    length: @plan.length_seconds,
    allotted: @spent.sum() + @left.sum(by_item => by_item.sum()),
    reserved: [@interpretation, @replies].sum(reserve => reserve.spent + reserve.remaining),
    unused: @unused,
    elapsed: @elapsed(),
    groups: List.filled_by(@left.size, group => GroupTime {
      name: @plan.groups[group].name,
      spent: @spent[group],
      remaining: @left[group].sum(),
      on_this_item: @left[group].get(@item) else 0,
    }),
    interpretation: @interpretation,
    replies: @replies,
    running_order: @running_order(),
  }
}

// The reserve for interpretation covers the replies, and the longest `delays` for the fewest
// speakers that are enough for those who are then listed and one more from each group. `keeping`
// gives the sitting that each reserve leads to.
fn fair_reserve(pool: Int, delays: [Int], for_replies: Int, keeping: fn(Int) -> Model) -> Int {
  for speakers in 0..=delays.size {
    reserve = min(for_replies + delays.sorted().last_items(speakers).sum(), pool)
    model = keeping(reserve)
    listed = model.lists(Int.max_value()).sum(listing => listing.debate.turns.size)
    if speakers >= min(listed + model.plan.groups.size, delays.size) { return reserve }
  }

  panic("allowing for every request is enough")
}

fn model_of(plan: Plan) -> Model {
  if plan.rules.interpretation.reserve_seconds is some(fixed) { return Model(plan, fixed) }

  longest = Model(plan, 0).longest_delay()
  delays = List.filled(plan.requests.size, longest)
  for_replies = plan.rules.replies.per_item * plan.agenda.size * longest
  Model(plan, fair_reserve(seconds_to_divide(plan), delays, for_replies, kept => Model(plan, kept)))
}

fn Model.turn_of(self, speaker: Str) -> Turn? {
  try @running_order()[0].turns.first_where(turn => turn.speaker == speaker)
}

fn Model.is_last_word_listed(self) -> Bool {
  @lists(@interpretation.remaining + @unused)[0].last_word is not none
}

fn Model.refusal(self, event: Event) -> Refusal? {
  if @item == @plan.agenda.size { return :sitting_is_over }
  match event {
    :spoke(speech) => {
      if not @has_member(speech.speaker) { return :unknown_member(speech.speaker) }
      turn = @turn_of(speech.speaker) else return :no_turn(speech.speaker)
      most = @plan.length_seconds - @elapsed() - turn.interpretation
      if speech.seconds > most { return :past_the_end(most) }
    }
    :withdrew(mention) => {
      if not @has_member(mention.speaker) { return :unknown_member(mention.speaker) }
      has_asked = @asks.any(ask => ask.item == @item and ask.speaker == mention.speaker)
      if not has_asked and not @hands.has(mention.speaker) { return :no_request(mention.speaker) }
    }
    :granted_reply(mention) => {
      if not @has_member(mention.speaker) { return :unknown_member(mention.speaker) }
      if @granted == @plan.rules.replies.per_item { return :no_replies_left }
    }
    :raised_hand(mention) => {
      if not @has_member(mention.speaker) { return :unknown_member(mention.speaker) }
      if @plan.rules.floor.per_item == 0 { return :no_floor_turns }
      if @hands.has(mention.speaker) or @find_ask(mention.speaker, :speech) is not none {
        return :already_asked(mention.speaker)
      }
    }
    :yielded(gift) => {
      if not @has_group(gift.group) { return :unknown_group(gift.group) }
      if gift.to is some(name) and not @has_group(name) { return :unknown_group(name) }
      if gift.to == gift.group { return :yields_to_itself }
      most = @left[@group(gift.group)][@item]
      if gift.seconds > most { return :yields_too_much(most) }
    }
    :closed => {}
  }

  none
}

fn Model.apply(edit self, event: Event) {
  unlisted = @lists(@interpretation.remaining + @unused)[0].unlisted
  @asks.sort_by(ask => ask.purpose == :speech and unlisted.has(ask))

  match event {
    :spoke(speech) => @speak(@turn_of(speech.speaker) else panic("it's accepted"), speech.seconds)
    :withdrew(mention) => if @find_ask(mention.speaker, :reply) is some(reply) {
      _ = @asks.remove(reply)
      @granted -= 1
    } else if @hands.find(mention.speaker) is some(hand) {
      _ = @hands.remove(hand)
    } else {
      own = numbers(@asks.size)
        .filter(at => @asks[at].item == @item and @asks[at].speaker == mention.speaker)
      _ = @asks.remove(own.min_by(at => (@asks[at].last_word, at)) else panic("it's accepted"))
    }
    :granted_reply(mention) => {
      seconds = @plan.rules.replies.seconds
      @asks.push(Ask { speaker: mention.speaker, item: @item, seconds, purpose: :reply })
      @granted += 1
    }
    :raised_hand(mention) => @hands.push(mention.speaker)
    :yielded(gift) => @yield_time(gift)
    :closed => @close()
  }
}

fn Model.find_ask(self, speaker: Str, purpose: Purpose) -> Int? {
  try @asks.find_where(
    ask => (ask.item, ask.purpose) == (@item, purpose) and ask.speaker == speaker
  )
}

// Pays as much of `owed` as `source` can.
fn pay(edit owed: Int, edit source: Int) {
  part = min(owed, source)
  owed -= part
  source -= part
}

fn Model.speak(edit self, turn: Turn, seconds: Int) {
  group = @group(turn.group)
  is_last_word = @is_last_word_listed() and @running_order()[0].turns.last() == turn
  if seconds > turn.seconds { @overran[group] += seconds - turn.seconds }
  if turn.purpose == :floor { return @speak_from_floor(turn, seconds) }

  _ = @asks.remove(@ask_behind(turn, is_last_word))
  if turn.purpose == :speech { @heard.push(group) }

  var delay = turn.interpretation
  @interpretation.spent += delay
  pay(edit delay, edit @interpretation.remaining)
  pay(edit delay, edit @unused)

  as_reply = if turn.purpose == :reply { min(seconds, turn.seconds) } else { 0 }
  @replies.spent += as_reply
  @replies.remaining -= as_reply
  @charge(group, seconds - as_reply)
}

// Only a last word can follow a floor turn, so all the speaker's other requests wait.
fn Model.speak_from_floor(edit self, turn: Turn, seconds: Int) {
  is_last_word_listed = @is_last_word_listed()
  within = min(seconds, turn.seconds)
  self = @after_floor_turn(@listed_turns(), turn.speaker, within)
    else panic("a floor turn can be paid for")
  @charge(@group(turn.group), seconds - within)
  if @hands.find(turn.speaker) is some(hand) {
    _ = @hands.remove(hand)
  } else {
    ask = @asks.find_where(ask => {
      (ask.item, ask.purpose) == (@item, :speech)
        and ask.speaker == turn.speaker
        and not (ask.last_word and is_last_word_listed)
        and @floor_length(ask.seconds) == turn.seconds
    })

    _ = @asks.remove(ask else panic("a turn was asked for"))
  }
}

fn Model.charge(edit self, group: Int, seconds: Int) {
  var owed = seconds
  @spent[group] += owed
  for edit own in @left[group] { pay(edit owed, edit own) }
  pay(edit owed, edit @unused)
  balances = @left.map(by_item => by_item.sum())
  if balances.sum() > 0 {
    var parts = in_proportion(min(owed, balances.sum()), balances)
    owed -= parts.sum()
    for other, edit by_item in @left {
      for edit theirs in by_item { pay(edit parts[other], edit theirs) }
    }
  }

  pay(edit owed, edit @replies.remaining)
  pay(edit owed, edit @interpretation.remaining)
}

// The speaker's first request that has a turn. A brief one can pass their longer one that waits.
fn Model.ask_behind(self, turn: Turn, is_last_word: Bool) -> Int {
  @asks.find_where(ask => {
    (ask.item, ask.purpose, ask.last_word) == (@item, turn.purpose, is_last_word)
      and ask.speaker == turn.speaker
      and (ask.seconds == turn.seconds or turn.seconds >= @plan.rules.shortest_speech_seconds)
  }) else panic("a turn was asked for")
}

fn Model.yield_time(edit self, gift: Yield) {
  giver = @group(gift.group)
  @left[giver][@item] -= gift.seconds
  if gift.to is some(name) {
    @left[@group(name)][@item] += gift.seconds
  } else {
    @unused += gift.seconds
    @share_out(giver)
  }
}

fn Model.close(edit self) {
  closed = @item
  @asks.retain(ask => ask.item != closed)
  @hands.clear()
  @heard.clear()
  @granted = 0
  @floor_heard = 0
  @item += 1

  still_needed = min(@replies.remaining, @replies_to_come() * @plan.rules.replies.seconds)
  @unused += @replies.remaining - still_needed
  @replies.remaining = still_needed

  is_last = @item == @plan.agenda.size
  for edit by_item in @left {
    unspent = replace(edit by_item[closed], 0)
    if is_last { @unused += unspent } else { by_item[closed + 1] += unspent }
  }

  if is_last { @unused += replace(edit @interpretation.remaining, 0) } else { @share_out(none) }
}

fn Model.replies_to_come(self) -> Int {
  @plan.rules.replies.per_item * (@plan.agenda.size - @item) - @granted
}

fn Model.share_out(edit self, yielder: Int?) {
  pool = @interpretation.remaining + @unused
  delays = @asks.map(ask => @delay_of(ask.speaker))
  for_replies = @replies_to_come() * @longest_delay()
  self = @keeping(fair_reserve(pool, delays, for_replies, kept => @keeping(kept, yielder)), yielder)
}

// Keeps `wanted` for interpretation, or all of a fixed reserve if that's more, and offers the rest
// in two rounds.
fn Model.keeping(self, wanted: Int, yielder: Int?) -> Model {
  is_fixed = @plan.rules.interpretation.reserve_seconds is not none
  reserve = if is_fixed and wanted < @interpretation.remaining {
    @interpretation.remaining
  } else {
    wanted
  }

  var next = copy self
  next.unused += next.interpretation.remaining - reserve
  next.interpretation.remaining = reserve
  next.offer_unused(yielder, @overran)
  next.offer_unused(yielder, List.filled(@left.size, 0))
  next
}

// Offers unused time by seats, until no group is short by more than is `ignored` for it.
fn Model.offer_unused(edit self, yielder: Int?, ignored: [Int]) {
  loop {
    wanted = numbers(@left.size).map(group => {
      if yielder == group { 0 } else { max(@shortfall(group) - ignored[group], 0) }
    })

    seats = numbers(@left.size).map(group => {
      if wanted[group] > 0 { Int(@plan.groups[group].seats) } else { 0 }
    })

    if @unused == 0 or seats.sum() == 0 { return }
    for group, offer in in_proportion(@unused, seats) {
      taken = min(offer, wanted[group])
      @left[group][@item] += taken
      @unused -= taken
    }
  }
}

fn Model.shortfall(self, group: Int) -> Int {
  speeches = @asks.filter(ask => ask.item == @item and ask.purpose == :speech)
  asked = speeches.filter(ask => @group_of(ask.speaker) == group).sum(ask => ask.seconds)
  max(asked - @left[group][@item], 0)
}

fn expect_same(sitting: Sitting, model: Model) {
  expect sitting.ledger.accounts.map(account => account.by_item) == model.left
  expect Report(sitting) == model.report()
}

test "a sitting opens as the model does" (setup: Setup) {
  expect_same(Sitting(setup.plan()), model_of(setup.plan()))
}

test "so does a crowded one, whatever its length" (crowd: Crowd) {
  var plan = crowd.plan()
  plan.rules.interpretation.reserve_seconds = none
  for _ in 0..20 {
    expect_same(Sitting(plan), model_of(plan))
    plan.length_seconds += 7
  }
}

test "a plan is accepted just if its allowances and reserves fit" (setup: Setup) {
  var plan = setup.plan()
  needed = plan.length_seconds
    - seconds_to_divide(plan)
    + (plan.rules.interpretation.reserve_seconds else 0)
  plan.length_seconds = max(needed, 1)
  expect Sitting(plan) succeeds
  if needed > 1 {
    expect Sitting(Plan { ..plan, length_seconds: needed - 1 }) fails :too_short
  }
}

fn play_both(plan: Plan, steps: [Step]) {
  var sitting = Sitting(plan), model = model_of(plan)
  for step in steps {
    event = step.event(plan, model.report()) else continue
    if model.refusal(event) is some(refusal) {
      expect sitting.apply(event) fails refusal
    } else {
      sitting.apply(event)
      model.apply(event)
    }

    expect_same(sitting, model)
  }
}

test "each event is accepted or refused as in the model, and leaves the same sitting" (
  setup: Setup,
  steps: List<Step>,
) {
  play_both(setup.plan(), steps)
}

test "a crowded sitting goes as in the model too" (crowd: Crowd, steps: List<Step>) {
  set_time_limit(120s)
  play_both(crowd.plan(), steps)
}

test "with many hands and brief floor turns, a sitting still goes as in the model" (
  setup: Setup,
  steps: List<Step>,
) {
  set_time_limit(120s)
  busy = Setup { ..setup, floor_turns: 3, floor_seconds: setup.floor_seconds / 5 + 1 }
  play_both(busy.plan(), generated.after_all_hands(steps))
}

# Debate Speaking Time

A library, with a small command, that shares a plenary sitting's time among agenda items, political
groups and speakers. From the staff's plan and the events so far, it works out the running order and
every group's remaining time. [NOTES.md](NOTES.md) has the finer rules.

## The command

    stet build src/speaking-time/main.stet -o tmp/speaking-time
    tmp/speaking-time examples/plan.json                          # the opening list
    tmp/speaking-time examples/plan.json examples/events.jsonl    # the list after three events
    echo '{"event": "closed"}' | tmp/speaking-time examples/plan.json - --json

The second prints [examples/report.txt](examples/report.txt). Nothing is saved, so during a sitting,
add a line to the events and run it again. In JSON, all times are seconds. It exits with 1 if the
plan or an event is refused, 2 for a wrong argument or an unreadable file, and 3 if output was lost.

**The plan** ([example](examples/plan.json)) has `length_seconds`, `groups` with their seats, an
`agenda` with weights, `members` with their group and language, `requests`, and these `rules`:

| Rule | Default | Meaning |
|-|-|-|
| `base_seconds` | 0 | Every group gets this on every item. What the base and the reserves leave is shared by seats, and then by weights |
| `shortest_speech_seconds` | 60 | A speaker waits rather than be cut to less |
| `interpretation.delay_seconds` | none | For each language, the wait after a speech |
| `interpretation.reserve_seconds` | sized for you | The reserve for those waits. If you set it, a closing or a yield may add to what's left of it, but takes none of it until the sitting ends |
| `replies.per_item`, `replies.seconds` | 0, 60 | How many replies an item allows, and how long each is |
| `replies.timing` | `next` | When a reply is heard: `next` or `end_of_item` |
| `floor.per_item`, `floor.seconds` | 0, 60 | How many floor turns an item allows, and how long each is. Nothing is reserved for them |

**A last word** is a request with `"last_word": true`, such as a rapporteur's, and a plan with two on
one item is refused. It gets its time like any request, so it may be cut or wait. If it gets time, it's
listed at the very end of its item, after the replies and floor turns too, as an ordinary `speech`. The
other speeches are ordered so that no group speaks twice in a row if that can be avoided. Calling a last
word out of order doesn't close the item. An event can't name its turn: `spoke` records the member's
other turns first, and `withdrew` drops their reply or their other request first. So to record an early
last word, first withdraw the other request.

**The events** are a line of JSON each, and are about the item that's being debated.

| `event` | With | What happens |
|-|-|-|
| `spoke` | `speaker`, `seconds` | The group pays for the seconds spoken, which leave out interpretation. Time left over goes to its other speakers |
| `withdrew` | `speaker` | The request or hand is dropped, and the group keeps the time |
| `granted_reply` | `speaker` | The member gets a turn that the reserve for replies pays for |
| `raised_hand` | `speaker` | The member asks for a floor turn. It's refused if they still have a request or a hand on this item |
| `yielded` | `group`, `seconds`, and maybe `to` | The time goes to that group, or else to the house, which frees it |
| `closed` | | The next item opens, and each group's time carries over. After the last item, what's left is unused |

An overrun comes from the group's own time on this item, then its later items, then unused time, then
the other groups in proportion to what they have left, and last the reserves.

**The reserve for interpretation** is sized at the opening, unless you set it, and again at each closing
and yield to the house. It covers the replies, the listed speakers and one more from each group, and
allows for the fewest speakers that meet that rule. **In a plan of over 1,000 requests,** it still meets
the rule, but may allow for more.

**Freed time** is what a closing or a yield to the house leaves once the reserves have what they keep.
It goes by seats to the groups that are short on the current item, but not to the yielder. In a first
round, each group's shortfall counts for less by all that its members have spoken past their turns.
What's left then goes to the rest of the shortfalls.

**Floor turns** fill spare time, which is what no listed speech or reply needs on any item. They go to
the current item's waiting requests and raised hands, one at a time, to the group with the least floor
time and overrun per seat. They follow the item's speeches and replies, but not its last word, with
the purpose `floor`. A hand that gets none waits, and lacks `floor_turn`. No time moves until `spoke`
records the turn. The house then pays the delay, and the speaker's group and then unused time pay the
seconds. The other groups make up the rest of each, and every group pays from its last item backwards.

**Listed speakers come before those who wait.** An item's requests get time in the plan's order until
its first event. Each accepted event first moves the current item's waiting requests behind its listed
speeches, so they get only the seconds and the interpretation that those leave. A request with only a
floor turn counts as waiting.

**A listed speaker can still lose their turn** to an overrun, or if their group yields its time. Replies
have first call on interpretation, so **granting a reply can cost a speaker their turn,** even in another
group that has time. A later item's list can change until it opens. A yield to the house mends a wait
for interpretation, since that reserve is topped up first. Yield at least the seconds of interpretation
that are missing.

## The library

Add it to a Stet program with `stet add DIR plenary/speaking_time`, where DIR is this folder.

```stet
import json
import plenary/speaking_time { Plan, Report, Sitting, Speech }

pub fn after_first_speech(plan_json: Str) -> Report {
  var sitting = Sitting(json.decode_strict<Plan>(plan_json))  // This can fail with a PlanError.
  sitting.apply(:spoke(Speech { speaker: "Anna Berg", seconds: 200 }))  // And this with a Refusal.
  Report(sitting)
}
```

[speaking_time.stet](speaking_time.stet) lists the interface. The library uses no files and no clock.

## What's proved, and what's only tested

These are proved of the library, for every call that returns. The rules for events are in
[src/sitting_rules.stet](src/sitting_rules.stet).

- **The report.** Allotted, reserved and unused seconds add up to the sitting's length, and none is
  negative. Each group's own time stands beside its name.
- **The running order.** Each turn starts as the one before it ends, and the last ends on time,
  floor turns included. No group's speeches come to more than it has, in all or on the current item.
- **A last word** that's listed as a speech is the last turn of its item, on later items too, and
  `spoke` never records it while its speaker has another turn on that item. That the report copies this
  order is only tested, and so is that marking a request changes no opening share or turn's length.
- **Listed speakers.** Each accepted event but a closing moves the current item's waiting requests
  behind its listed speeches, and drops none but the one that was heard or withdrawn. A speech is cut,
  or waits, only for lack of what the turns ahead of it in that order leave. So a request that was
  waiting gets no seconds or interpretation ahead of one that was listed. That the move alone changes
  no turn is only tested, and so is that a yield to the house keeps enough to interpret those listed.
- **Accepting a plan.** A plan is accepted just if it has a group and an item, no group, item or member
  is listed twice, every name that it uses is listed, no item has two last words, and the base
  allowances, the replies and a fixed reserve fit the sitting.
- **The opening.** Each group has its base allowance on every item. Its share of the rest follows the
  seats, and is split among the items by their weights, each to within a second. The reserve for
  replies, and one that the staff fixed, are exactly as the rules say. Every request is taken in
  unchanged, under its own item.
- **Accepting an event.** An event that's refused changes nothing. Until the last item closes, just
  these are accepted:
  - `spoke`, if the member has a turn of any kind, and it ends within the sitting, delay included
  - `withdrew`, if the member has a request, a reply or a hand on this item
  - `granted_reply`, for any member, within the item's limit
  - `raised_hand`, if the rules allow floor turns and the member has no request or hand on this item
  - `yielded`, of time that the group has on this item, to another group or the house
  - `closed`
- **A speech or a reply.** The member's delay is booked to interpretation. A reply is booked to the
  reserve for replies, up to the length of its turn, and all other seconds spoken to the speaker's
  group. An overrun is paid in the order given above, from each group's nearest item first. The
  seconds past the turn are added to the group's total of overruns, which starts at zero and never falls.
- **A floor turn** answers a request or a hand, at the length that the rules give, and an item never
  has more than they allow. Its delay is booked to interpretation and its seconds to the speaker's
  group. Both come only from spare time, in the order given above, and that group pays for none of the
  delay. If it keeps to time, there's still time for every listed speech and reply, with its delay, by
  the item that it's on. Seconds past the turn are paid and counted as an overrun. That the list
  stays exactly as it was is only tested, and so is how the other groups divide their part.
- **A withdrawal, a raised hand or a grant of reply** moves no time. A withdrawal drops a last word
  only if its member has no reply and no other request on the item. That a hand changes no listed
  turn, and doesn't count when a reserve is next sized, is only tested.
- **A yield.** The giver loses exactly those seconds, and a named group gains exactly those.
- **A closing.** Each group's time goes to its own next item, and the reserve for replies keeps what
  the later items allow, if it has that much. After the last item, all that wasn't spent is unused.
- **Freed time.** After a closing or a yield to the house, what the reserves don't keep goes only to
  groups that are short on the item that's now open, up to what they've asked for, and not to the
  yielder. None is left unused if one of those is still short. In each round, a group gets all that
  counts of its shortfall, or at least its share by seats to within a second. Freed time never makes up
  for an overrun while a group that may receive it is still short by more than its own overrun.
- **A reserve that the staff fixed** loses time only to `spoke`, until the sitting ends. That includes
  replies, floor turns and overruns.

**Who gets a turn, for how long and in what order is only tested,** apart from the limits above. So are
the names and titles in the running order, the list of those who wait, which of a member's several
requests was heard or withdrawn, and the reason that's given for a refusal.

**The size that the library gives the reserve for interpretation is only tested.** The proofs set wide
limits. At the opening, it holds at most the longest delay for every reply and every request. If
there's time, it holds at least that delay for every reply and for one speaker per group, or per request
if there are fewer. After a closing or a yield to the house, the proofs allow any size that takes
nothing from a group or from a fixed reserve. So it's only tested that a reserve grows when it should,
and that it allows for the fewest speakers.

What's only tested is compared with [a plain model](src/model.tests) of the rules, after each event of
generated sittings with up to five groups and five items. That covers the whole report, each group's
time on each item, who gets the odd seconds, and each refusal. The same sittings test that no other
order alternates better, and that the current item's list stays as it is while everyone keeps to time.
Crowded ones test that no report shows a listed speech losing to a request that was waiting, and that
no group gains from a closing or a yield to the house while anyone lacks interpretation.
Examples alone test the reasons for refusing a plan, that the opening shares don't depend on the
members' languages, that a yield ends a wait for interpretation, the command's input and output,
and that another program can add the library.

That nothing overflows or reads out of range is checked at run time, and tested with the largest
numbers. A sitting with 30,000 requests and over 5,000 events runs in about a second.
Each floor turn that's heard works out every item's list, so 30,000 of those add about five seconds.
With 1,000 requests, finding the fewest speakers takes about 3 ms at each closing or yield to the house.

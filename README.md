# Debate Speaking Time

Plenary staff have to fit many requests to speak into a short sitting. This library, and the small
command that drives it, shares the sitting's time among agenda items, political groups and speakers.
You give it a plan and the events so far, and it tells you the running order and how much time each
group has left. [NOTES.md](NOTES.md) has the finer rules.

## The words that are used here

- Each group is **allotted** its own time, which pays for its members' speeches.
- **The house** is the chamber as a whole, and holds the time that is no group's. It keeps one
  **reserve** for rights of reply and one for interpretation. The rest of its time is **unused**.
- A **delay** is the pause after a speech while the interpreters finish. The speaker's group never
  pays for it.
- A member **requests** some seconds on an agenda item. The request is **listed** if it gets a turn,
  which may be cut short. It is **waiting** if there is no time to hear it or to interpret it.
- An **overrun** is the time that someone speaks past the end of their turn.
- **Spare time** is the time that no listed speech or reply needs, on any item.
- A **floor turn** is a brief turn that spare time pays for. It goes to someone who is waiting or
  who has raised a hand, and it doesn't count as being listed.
- A **last word** is a request that is listed at the very end of its item, such as a rapporteur's.

## Running a sitting

Run these commands in this folder. They build the program, and give it an example
[plan](examples/plan.json) and three [events](examples/events.jsonl): Anna Berg overruns by 20
seconds, Paul Petit is granted a reply, and the Greens give 40 seconds to Labour.

```sh
stet build src/speaking-time/main.stet -o tmp/speaking-time
tmp/speaking-time examples/plan.json examples/events.jsonl
```

The program prints this report, in minutes and seconds.

```text
Sitting 20:00 = allotted 17:54 + reserved 2:06 + unused 0:00
Elapsed 3:24

Group             Spent  Remaining  On this item
Centre             3:20       4:52          1:53
Labour             0:00       7:12          4:46
Greens             0:00       2:30          1:12
(interpretation)   0:04       1:02
(replies)          0:00       1:00

Budget
 3:24  Paul Petit (reply)  Labour  0:30  +0:03 interpretation
 3:57  Marija Borg         Labour  2:30  +0:06 interpretation
 6:33  Nils Ek             Greens  1:00  +0:04 interpretation
 7:37  Tom Walsh           Centre  1:53
 9:30  Paul Petit          Labour  2:00  +0:03 interpretation
waits  Léa Roux            Centre  2:00  no time to speak

Fisheries
11:33  Tom Walsh    Centre  2:59
14:32  Marija Borg  Labour  2:00  +0:06 interpretation
16:38  Nils Ek      Greens  1:30  +0:04 interpretation
```

Leave out the events to see the opening list, or write `-` to read them from standard input. Add
`--json` to get the report as JSON, with all times in seconds. **Nothing is saved,** so during a
sitting you add a line to the events and run the command again.

The command exits with 1 if the plan or an event is refused, with 2 if an argument is wrong or a file
can't be read, and with 3 if its output was lost.

### The plan

A plan gives the sitting's `length_seconds`, the `groups` with their seats, the `agenda` with each
item's weight, the `members` with their groups and languages, and the `requests`. One request on each
item may have `"last_word": true`. The plan may also set these `rules`.

| Rule | Default | Meaning |
|-|-|-|
| `base_seconds` | 0 | Every group gets this base allowance on every item. What the allowances and reserves leave is shared by seats, and then by the items' weights. |
| `shortest_speech_seconds` | 60 | A speaker waits rather than be cut to less than this. |
| `interpretation.delay_seconds` | none | This gives the delay for each language. |
| `interpretation.reserve_seconds` | none | This fixes the reserve for interpretation. If you leave it out, the library sizes the reserve. |
| `replies.per_item`, `replies.seconds` | 0, 60 | An item allows this many replies, of this length. |
| `replies.timing` | `next` | A reply is heard either `next` or at the `end_of_item`. |
| `floor.per_item`, `floor.seconds` | 0, 60 | An item allows this many floor turns, of this length. Nothing is reserved for them. |

### The events

Each event is a line of JSON, and is about the item that is being debated.

| `event` | Other fields | What happens |
|-|-|-|
| `spoke` | `speaker`, `seconds` | The member's turn is over. Give the seconds that they really spoke, without the delay. |
| `withdrew` | `speaker` | The member's request, reply or hand is dropped, and no time moves. |
| `granted_reply` | `speaker` | The member gets a turn that the reserve for replies pays for. |
| `raised_hand` | `speaker` | The member asks for a floor turn. |
| `yielded` | `group`, `seconds`, and maybe `to` | The group gives up time on this item. It goes to the group `to`, or else to the house. |
| `closed` | | The next item opens, and each group's time carries over to it. |

When a speaker finishes early, their group keeps the time for its other speakers. An overrun is paid
by the speaker's group, from this item and then from its later ones. Once that group has nothing left,
unused time pays, then the other groups in proportion to what they have, and last the reserves.

After a closing or a yield to the house, the house tops up the reserve for interpretation. It then
**frees** what it doesn't need, for the groups that have asked for more than they have on the current
item.

### What staff should watch for

- **No request can be added during the sitting.** A late speaker can only raise a hand. Changing the
  plan works the sitting out again from its opening, which can change every group's share, or refuse
  an event that was accepted before.
- **A listed speaker can lose their turn** to an overrun, even of a floor turn, or if their group
  yields its time. On the current item, they never lose it to a request that was waiting.
- **Granting a reply can cost a speaker their turn,** even in another group that has time, because
  replies have first call on interpretation.
- **A later item's list can change** until that item opens, and the closing that opens it can change
  it too.
- **A speaker waits if there is no time to interpret them,** even if their group has time. To mend
  that, have a group yield at least the missing seconds of interpretation to the house.
- **An event can't say which of a member's turns it means.** Both `spoke` and `withdrew` take a last
  word only after the member's other turns. So to record a last word that is called early, first
  withdraw their other request.
- **The library may reserve a lot for interpretation,** because it opens by allowing every speaker the
  longest delay in the rules. If that holds back too much, set `reserve_seconds`.
- **In a plan of over 1,000 requests,** counting those that were heard or dropped, that reserve may be
  larger than it needs to be. Finding the smallest would take too long.

## Using the library

Add it to a Stet program with `stet add DIR plenary/speaking_time`, where DIR is this folder.

```stet
import json
import plenary/speaking_time { Plan, Report, Sitting, Speech }

pub fn after_first_speech(plan_json: Str) -> Report {
  var sitting = Sitting(json.decode_strict<Plan>(plan_json))
  sitting.apply(:spoke(Speech { speaker: "Anna Berg", seconds: 200 }))
  Report(sitting)
}
```

Opening a sitting can fail with a `PlanError`, and applying an event can fail with a `Refusal`.
[speaking_time.stet](speaking_time.stet) lists the whole interface. The library uses no files and no
clock.

## What is proved

These statements are proved of the library, for every call that returns. The exact rules for events
are in [src/sitting_rules.stet](src/sitting_rules.stet).

- Allotted, reserved and unused seconds add up to the sitting's length, and none is negative. The
  report shows each group's own time beside its name.
- The running order has no gaps and ends on time. Its speeches promise no group more than it has, and
  nobody is called after a listed last word.
- A plan is accepted exactly when it has a group and an item, no name is unknown or defined twice,
  no item has two last words, and the base allowances, the replies and a fixed reserve fit.
- At the opening, each group has its base allowances, and its share follows the seats and the weights
  to within a second.
- An event is accepted exactly when those rules allow it, and one that is refused changes nothing.
- A speech, a reply and a delay are each booked to the right group or reserve, and an overrun is paid
  in the order given above.
- Every accepted event but a closing moves the current item's waiting requests behind its listed
  speeches. A speech is cut, or waits, only for lack of what the turns ahead of it in that order leave.
- A floor turn that keeps to time is paid from spare time alone, and leaves enough for every listed
  speech and reply. Its group pays none of the delay. No item has more floor turns or replies than the
  rules allow.
- A withdrawal, a raised hand and a grant of reply move no time. Neither a speech nor a withdrawal
  uses up a listed last word while its member has another turn on the item.
- A yield to a group moves exactly the seconds given. A closing carries each group's time to its own
  next item, and after the last item all that wasn't spent is unused.
- Freed time goes by seats to the groups that are short, and never to the yielder. None stays unused
  while one of them is short. It never makes up for one group's overrun while another of them is still
  short by more than its own overrun.
- Until the sitting ends, only `spoke` takes time from a reserve that the staff fixed.

## What is only tested

Apart from the limits above, **who gets a turn, for how long and in what order is only tested.** So is
**the size that the library gives the reserve for interpretation,** for which the proofs set only wide
limits. These smaller points are only tested too:

- The report copies the running order's names and order, and the list of those who wait, correctly.
- The right one of a member's several requests is heard or withdrawn, and a refusal gives the right
  reason.
- No listed turn changes because of a raised hand, a floor turn that keeps to time, or the move behind
  the listed speeches. Marking a last word changes only the order of the opening list.
- The other groups divide their part of a floor turn in proportion to their spare time.

The tests play generated sittings of up to five groups and five items, and compare the whole report
with [a plain model](src/model.tests) after each event. Examples alone test the reasons for refusing a
plan, that the opening shares don't depend on languages, that a yield ends a wait for interpretation,
and the command's input and output. Overflow is checked as the program runs, and is tested with the
largest numbers. [test/large.py](test/large.py) plays sittings of up to 30,000 requests.

To check a change, run `stet prove --thorough` and `stet test --thorough --scripts`.

# Debate Speaking Time

A library, with a small command, that shares a plenary sitting's time among agenda items, political
groups and speakers. From the staff's plan and the events so far, it works out the running order and
every group's remaining time. [NOTES.md](NOTES.md) has the finer rules.

## The command

    stet build
    tmp/main examples/plan.json                          # the opening list
    tmp/main examples/plan.json examples/events.jsonl    # the list after three events
    echo '{"event": "closed"}' | tmp/main examples/plan.json - --json

The second prints [examples/report.txt](examples/report.txt). Nothing is saved, so during a sitting,
add a line to the events and run it again. In JSON, all times are seconds. It exits with 1 if the
plan or an event is refused, 2 for a wrong argument or an unreadable file, and 3 if output was lost.

**The plan** ([example](examples/plan.json)) has `length_seconds`, `groups` with their seats, an
`agenda` with weights, `members` with their group and language, `requests`, and these `rules`:

| Rule | Default | Meaning |
|-|-|-|
| `base_seconds` | 0 | Every group gets this on every item. What the base and the reserves leave is shared by seats, and then by weights |
| `shortest_speech_seconds` | 60 | A speaker waits rather than be cut to less |
| `interpretation.delay_seconds` | none | For each language, the wait after a speech |
| `interpretation.reserve_seconds` | sized for you | The opening reserve for those waits |
| `replies.per_item`, `replies.seconds` | 0, 60 | How many replies an item allows, and how long each is |
| `replies.timing` | `next` | When a reply is heard: `next` or `end_of_item` |

**The events** are a line of JSON each, and are about the item that's being debated.

| `event` | With | What happens |
|-|-|-|
| `spoke` | `speaker`, `seconds` | The group pays for the seconds spoken, which leave out interpretation. Time left over goes to its other speakers |
| `withdrew` | `speaker` | The request is dropped, and the group keeps the time |
| `granted_reply` | `speaker` | The member gets a turn that the reserve for replies pays for |
| `yielded` | `group`, `seconds`, and maybe `to` | The time goes to that group, or else to the other groups that are short |
| `closed` | | The next item opens, and each group's time carries over. After the last item, what's left is unused |

An overrun comes from the group's own time on this item, then its later items, then unused time, then
the other groups in proportion to what they have left, and last the reserves.

## The library

```stet
import json
import ./events { Speech }
import ./plan { Plan }
import ./report { Report }
import ./sitting { Sitting }

pub fn after_first_speech(plan_json: Str) -> Report {
  var sitting = Sitting(json.decode_strict<Plan>(plan_json))  // This can fail with a PlanError.
  sitting.apply(:spoke(Speech { speaker: "Anna Berg", seconds: 200 }))  // And this with a Refusal.
  Report(sitting)
}
```

Those four modules in src/ are the interface. They use no files and no clock.

## What's proved, and what's only tested

These are proved, for every call that returns:

- In every report, allotted, reserved and unused seconds add up to the sitting's length, and none is
  negative.
- When a sitting opens, each group has its base allowance on every item, and its share of the rest is
  within a second of its share of the seats.
- A speaker's group is charged no more than the seconds spoken, and the delay is booked to
  interpretation. No other group loses a second while that group can pay, and the ledger takes unused
  time before another group's. Looking up a member's group and delay, and how much of a turn counts as
  a reply, are only tested.
- Apart from speeches, a group loses no more time than it yields, until the sitting ends.
- An event that's refused changes nothing. Which events and plans are refused is only tested.
- Filling an item's list promises no more than the funds that it's given, and alternating the speeches
  loses nobody. Working out those funds is only tested.

These are only tested, by examples and on generated sittings: that the running order ends on time,
and stays as listed while everyone keeps to time; that other groups pay for an overrun in proportion;
and the size of the reserves. Examples alone test the split by weights, who receives yielded time, and
the command's input and output. Alternation is compared with every possible order of small lists.
That nothing overflows or reads out of range is checked at run time, and tested with the largest
numbers. A sitting with 30,000 requests and over 5,000 events runs in about a second.

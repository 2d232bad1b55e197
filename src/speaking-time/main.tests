// These tests run the real main on a simulated machine.
import server/scenarios { CommandResult, run_command, write_file }

const small_plan = """
  \{
    "length_seconds": 300,
    "groups": [\{"name": "Red", "seats": 2}, \{"name": "Blue", "seats": 1}],
    "agenda": [\{"title": "Budget"}],
    "members": [\{"name": "Rita", "group": "Red"}, \{"name": "Bo", "group": "Blue"}],
    "requests": [
      \{"speaker": "Bo", "item": "Budget", "seconds": 120},
      \{"speaker": "Rita", "item": "Budget", "seconds": 90}
    ]
  }
  """

fn with_tool(scene: fn()) {
  scenarios.run(main, autostart: false, files: [("plan", small_plan)], scene)
}

fn refusal(message: Str) -> CommandResult {
  CommandResult { exit_code: 1, stderr: "speaking-time: {message}\n" }
}

fn run_changed_plan(from: Str, to: Str) -> CommandResult {
  write_file("changed", small_plan.replace(from, to))
  run_command("changed")
}

test "the report is printed as tables" with scenarios {
  expected = """
    Sitting 5:00 = allotted 5:00 + reserved 0:00 + unused 0:00
    Elapsed 0:00

    Group             Spent  Remaining  On this item
    Red                0:00       3:20          3:20
    Blue               0:00       1:40          1:40
    (interpretation)   0:00       0:00
    (replies)          0:00       0:00

    Budget
    0:00  Rita  Red   1:30
    1:30  Bo    Blue  1:40

    """
  with_tool(() => {
    expect run_command("plan") == CommandResult { stdout: expected }
  })
}

const example_plan: [u8] = embed "../../examples/plan.json"
const example_events: [u8] = embed "../../examples/events.jsonl"
const example_report: [u8] = embed "../../examples/report.txt"

test "the example has an overrun, a reply, a yield and someone waiting" with scenarios {
  with_tool(() => {
    write_file("plan", example_plan)
    write_file("events", example_events)
    expect run_command("plan events").stdout.bytes == example_report
  })
}

test "floor turns and waiting hands are marked" with scenarios {
  rules = `"rules": {"floor": {"per_item": 1, "seconds": 30}}, "requests"`
  events = """
    \{"event": "spoke", "speaker": "Rita", "seconds": 90}
    \{"event": "spoke", "speaker": "Bo", "seconds": 100}
    \{"event": "raised_hand", "speaker": "Bo"}
    \{"event": "raised_hand", "speaker": "Rita"}
    """
  expected = """
    Budget
     3:10  Rita (floor)  Red   0:30
    waits  Bo (floor)    Blue  0:30  no floor turn

    """
  with_tool(() => {
    write_file("open", small_plan.replace(`"requests"`, rules))
    expect run_command("open -", input: events).stdout.ends_with(expected)
    expect run_command("open - --json", input: events).stdout.contains(`"lacks": "floor_turn"`)
  })
}

test "a hand or a floor rule that can't be used is refused" with scenarios {
  hand = `{"event": "raised_hand", "speaker": "Bo"}`
  with_tool(() => {
    expect run_command("plan -", input: hand)
      == refusal("events, line 1: the rules allow no floor turns")
    expect run_changed_plan(`"requests"`, `"rules": {"floor": {"seconds": 0}}, "requests"`)
      == refusal(`plan: "rules.floor.seconds": must be at least 1`)
    expect run_changed_plan(`"requests"`, `"rules": {"floor": {"per_item": -1}}, "requests"`)
      == refusal(`plan: "rules.floor.per_item": must be at least 0`)

    write_file(
      "open",
      small_plan.replace(`"requests"`, `"rules": {"floor": {"per_item": 1}}, "requests"`),
    )
    expect run_command("open -", input: hand)
      == refusal(`events, line 1: "Bo" already has a request or a raised hand on this item`)
  })
}

test "a last word is printed last, with no mark" with scenarios {
  expected = """
    Budget
    0:00  Bo    Blue  1:40
    1:40  Rita  Red   1:30

    """
  with_tool(() => {
    expect run_changed_plan("90", `90, "last_word": true`).stdout.ends_with(expected)
  })
}

test "a request's last_word is true or false, and nothing else" with scenarios {
  value = each(`"yes"`, `"true"`, "1", "0", "null", "[]")
  reason = if value == "null" { "is null" } else { "must be true or false" }
  with_tool(() => {
    expect run_changed_plan("120", `120, "last_word": false`) == run_command("plan")
    expect run_changed_plan("120", `120, "last_word": ` + value)
      == refusal(`plan: "requests[0].last_word": ` + reason)
  })
}

test "two last words on one item are refused, and the item is named" with scenarios {
  with_tool(() => {
    expect run_changed_plan(`"seconds"`, `"last_word": true, "seconds"`)
      == refusal(`plan: the item "Budget" has more than one last word`)
  })
}

test "the report can be read back as JSON" with scenarios {
  with_tool(() => {
    report = json.decode_strict<Report>(run_command("plan --json").stdout)
    expect report.groups.map(group => group.remaining) == [200, 100]
    expect report.running_order[0].turns.map(turn => turn.speaker) == ["Rita", "Bo"]
  })
}

test "a bad plan is refused, with where and why" with scenarios {
  with_tool(() => {
    expect run_changed_plan(`"seats": 2`, `"seats": 0`)
      == refusal(`plan: "groups[0].seats": must be at least 1`)
    expect run_changed_plan(`"title": "Budget"`, `"title": " "`)
      == refusal(`plan: "agenda[0].title": can't be blank`)
    expect run_changed_plan(`"requests"`, `"reqests"`)
      == refusal("plan: line 6: reqests isn't allowed here. Did you mean requests?")
    expect run_changed_plan(`"speaker": "Bo"`, `"speaker": "Bob"`)
      == refusal(`plan: the member "Bob" isn't listed`)
  })
}

test "events come from a file or from standard input" with scenarios {
  events = `{"event": "spoke", "speaker": "Rita", "seconds": 210}` + "\r\n\n"
  with_tool(() => {
    write_file("events", events)
    result = run_command("plan events --json")
    expect json.decode<Report>(result.stdout).groups.map(group => group.remaining) == [0, 90]
    expect run_command("plan - --json", input: events) == result
  })
}

test "a byte-order mark alone on the first line isn't an event" with scenarios {
  events = each("", "\r\n", "\r\n" + `{"event": "closed"}`)
  with_tool(() => {
    write_file("plain", events)
    write_file("marked", "\u{feff}{events}")
    expect run_command("plan marked") == CommandResult { stdout: run_command("plan plain").stdout }
  })
}

test "a bad event is refused, with its line" with scenarios {
  withdrew = `{"event": "withdrew", "speaker": "Bo"}`
  with_tool(() => {
    expect run_command("plan -", input: "{withdrew}\n\n{withdrew}")
      == refusal(`events, line 3: "Bo" has no request on this item`)
    expect run_command("plan -", input: `{"event": "spoke", "speaker": "Bo", "seconds": -1}`)
      == refusal(`events, line 1: "seconds": must be at least 1`)
  })
}

// Red, Blue and Green each have a third of the sitting, and Ana and Ben ask for a minute.
const even_plan = """
  \{
    "length_seconds": 540,
    "groups": [
      \{"name": "Red", "seats": 10},
      \{"name": "Blue", "seats": 10},
      \{"name": "Green", "seats": 10}
    ],
    "agenda": [\{"title": "One"}],
    "members": [\{"name": "Ana", "group": "Red"}, \{"name": "Ben", "group": "Blue"}],
    "requests": [
      \{"speaker": "Ana", "item": "One", "seconds": 60},
      \{"speaker": "Ben", "item": "One", "seconds": 60}
    ]
  }
  """

fn ana_spoke(seconds: Int) -> Text {
  "\{\"event\": \"spoke\", \"speaker\": \"Ana\", \"seconds\": {seconds}}\n"
}

test "an event that needs more time or items than are left is refused, with no report"
    with scenarios {
  gift = `{"event": "yielded", "group": "Red", "seconds": 2}`
  closing = `{"event": "closed"}` + "\n"
  with_tool(() => {
    write_file("even", even_plan)
    expect run_command("even -", input: ana_spoke(541))
      == refusal("events, line 1: the sitting ends after 540 seconds of this speech")
    expect run_command("even -", input: ana_spoke(179) + gift)
      == refusal("events, line 2: the group has 1 second on this item")
    expect run_command("even -", input: ana_spoke(60) + closing + closing)
      == refusal("events, line 3: the last item is already closed")
  })
}

test "a wait for interpretation is marked, and a yield to the house ends it" with scenarios {
  rules = `"rules": {"base_seconds": 60, "interpretation": {"delay_seconds": {"mt": 10}}}`
  plan = even_plan
    .replace("540", "180, {rules}")
    .replace(`"name": "Ana"`, `"name": "Ana", "language": "mt"`)
  opening = """
    One
     0:00  Ben  Blue  1:00
    waits  Ana  Red   1:00  no time to interpret

    """
  after_yield = """
    (interpretation)   0:00       0:10
    (replies)          0:00       0:00

    One
    0:00  Ana  Red   1:00  +0:10 interpretation
    1:10  Ben  Blue  1:00

    """
  gift = `{"event": "yielded", "group": "Green", "seconds": 10}`
  with_tool(() => {
    write_file("full", plan)
    expect run_command("full").stdout.ends_with(opening)
    expect run_command("full -", input: gift).stdout.ends_with(after_yield)
  })
}

test "a misspelled field is reported on its own line" with scenarios {
  misspelled = `{"event": "yielded", "group": "Red", "seconds": 5, "too": "Blue"}`
  with_tool(() => {
    expect run_command("plan -", input: "\n\n{misspelled}")
      == refusal("events, line 3: too isn't allowed here. Did you mean to?")
  })
}

test "whatever is wrong with an event, only its own line is named" with scenarios {
  event = `{"event": "yielded", "group": "Red", "seconds": 5}`
  field = each(`"event": "yielded"`, `"group": "Red"`, `"seconds": 5`)
  (name, _) = field.cut(':')
  mistake = each(
    "",
    "{field}, {field}",
    "{field}, \"note\": 1",
    "{field}, {name.replace("e", "ee").replace("o", "oo")}: 1",
    "{name}: null",
    "{name}: -1",
    "{name}: \"Pink\"",
    "{name}: [",
  )

  with_tool(() => {
    result = run_command("plan -", input: "{event}\n\n{event.replace(field, mistake)}\n{event}")
    expect result.exit_code == 1 and result.stdout == ""
    expect result.stderr.starts_with("speaking-time: events, line 3: ")
    expect result.stderr.count("line ") == 1
  })
}

test "a missing file or argument exits with 2" with scenarios {
  with_tool(() => {
    expect run_command("x")
      == CommandResult { exit_code: 2, stderr: "speaking-time: \"x\": no such file or folder\n" }
    expect run_command("").exit_code == 2
  })
}

// Lays a report out as tables for people to read.
import printf
import speaking_time { Debate, Purpose, Report, ReservedTime }
import unicode

pub fn render(report: Report) -> Text {
  var sections: List<Text> = [summary(report), group_table(report)]
  for debate in report.running_order { sections.push(debate_table(debate)) }
  sections.join("\n")
}

fn summary(report: Report) -> Text {
  "Sitting {clock(report.length)} = allotted {clock(report.allotted)}"
    + " + reserved {clock(report.reserved)} + unused {clock(report.unused)}\n"
    + "Elapsed {clock(report.elapsed)}\n"
}

fn group_table(report: Report) -> Text {
  var rows: List<List<Text>> = [["Group", "Spent", "Remaining", "On this item"]]
  for group in report.groups {
    rows.push([group.name, clock(group.spent), clock(group.remaining), clock(group.on_this_item)])
  }

  rows.push(reserve_row("(interpretation)", report.interpretation))
  rows.push(reserve_row("(replies)", report.replies))
  unicode.format_table(rows, [:left, :right, :right, :right])
}

fn reserve_row(name: Str, time: ReservedTime) -> List<Text> {
  [name, clock(time.spent), clock(time.remaining)]
}

fn debate_table(debate: Debate) -> Text {
  var rows = List<List<Text>>()
  for turn in debate.turns {
    speaker = label(turn.speaker, turn.purpose)
    var row: List<Text> = [clock(turn.starts_at), speaker, turn.group, clock(turn.seconds)]
    if turn.interpretation > 0 { row.push("+{clock(turn.interpretation)} interpretation") }
    rows.push(row)
  }

  for waiting in debate.waiting {
    reason = match waiting.lacks {
      :speaking_time => "no time to speak"
      :interpretation_time => "no time to interpret"
      :floor_turn => "no floor turn"
    }

    speaker = label(waiting.speaker, waiting.purpose)
    rows.push(["waits", speaker, waiting.group, clock(waiting.seconds), reason])
  }

  if rows.is_empty() { rows.push(["no speakers"]) }
  title = printf.replace_control_chars(debate.title)
  "{title}\n{unicode.format_table(rows, [:right, :left, :left, :right])}"
}

fn label(speaker: Str, purpose: Purpose) -> Text {
  match purpose {
    :speech => speaker
    :reply => "{speaker} (reply)"
    :floor => "{speaker} (floor)"
  }
}

// Minutes and seconds, since speaking time is counted in minutes even past the hour.
fn clock(seconds: Int) -> Text { "{seconds / 60}:{(seconds % 60).zero_pad(2)}" }

expect clock(0) == "0:00"
expect clock(3725) == "62:05"

test "a title can't send control characters to the terminal" {
  expect debate_table(Debate { title: "a\u{1b}[2J", turns: [], waiting: [] })
    == "a\u{fffd}[2J\nno speakers\n"
}

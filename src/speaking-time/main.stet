// speaking-time PLAN [EVENTS] [--json]
//
// Opens a sitting from a plan, applies the events so far, and prints the running order and each
// group's remaining time.
import cli
import io
import json
import speaking_time { Event, Plan, Report, Sitting }
import system
import ./display

// Prints a sitting's running order and each group's remaining time.
data Options {
  plan: cli.File,           // the groups, agenda, requests and rules, as JSON
  events: cli.FileOrDash?,  // what has happened so far, as a line of JSON for each event
  json: Bool,               // print JSON in place of tables
}

Options is cli.Cli { plan as "PLAN", events as "EVENTS" }

// Each case holds the message for the user.
type Failure = refused(Text) | read_failed(Text) | write_failed(Text)

fn open_sitting(file: cli.File) -> Sitting {
  source = io.read(file.path()) catch e { fail Failure.read_failed("{e}") }
  plan = json.decode_strict<Plan>(source) catch e { fail Failure.refused("plan: {e}") }
  Sitting(plan) catch e { fail Failure.refused("plan: {e}") }
}

fn replay(edit sitting: Sitting, file: cli.FileOrDash) {
  var number = 0
  io.reader_or_stdin(file.path()).each_line(line => {
    number += 1
    if line.trim().is_empty() { return }
    event = json.decode_strict<Event>(line) catch e {
      // The JSON reader sees one event at a time, so any line that it names is its first.
      reason = "{e}"
      fail Failure.refused("events, line {number}: {reason.trim_prefix("line 1: ")}")
    }

    sitting.apply(event) catch e { fail Failure.refused("events, line {number}: {e}") }
  }) catch io.Error(e) {
    fail Failure.read_failed("{e}")
  }
}

fn run(options: Options) {
  var sitting = open_sitting(options.plan)
  if options.events is some(file) { replay(edit sitting, file) }
  report = Report(sitting)
  output = if options.json {
    "{json.pretty(json.encode(report))}\n"
  } else {
    display.render(report)
  }

  io.with_stdout(add => add(output)) catch e {
    fail Failure.write_failed("the output is incomplete: {e.text()}")
  }
}

fn report_error(exit_code: u8, message: Str) -> u8 {
  io.report(exit_code, "speaking-time: {system.unquoted_line(message)}")
}

fn main() -> u8 {
  options = cli.read<Options>("speaking-time") catch e { return cli.report(e) }
  run(options) catch failure {
    return match failure {
      :refused(message) => report_error(1, message)
      :read_failed(message) => report_error(2, message)
      :write_failed(message) => report_error(3, message)
    }
  }

  0
}

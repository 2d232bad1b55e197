// Plays a sitting, and reads its report in the forms that examples are written in.
import ./calls { Purpose }
import ./events { Event }
import ./plan { Plan }
import ./report { Report }
import ./sitting { Sitting }

pub fn sitting_after(plan: Plan, events: [Event]) -> Sitting {
  var sitting = Sitting(plan)
  for event in events { sitting.apply(event) }
  sitting
}

pub fn after(plan: Plan, events: [Event]) -> Report { Report(sitting_after(plan, events)) }

// The turns of the current item, or of a later one, as in "90: Ben 60" or "150: Ana 60 floor".
pub fn order(report: Report, ahead: Int = 0) -> List<Text> {
  report.running_order[ahead].turns.map(
    turn => "{turn.starts_at}: {turn.speaker} {turn.seconds}{mark(turn.purpose)}"
  )
}

// Those who wait on the current item, as in "Al 120 lacks speaking_time".
pub fn waiting(report: Report) -> List<Text> {
  report.running_order[0].waiting.map(
    wait => "{wait.speaker} {wait.seconds}{mark(wait.purpose)} lacks {wait.lacks.name}"
  )
}

fn mark(purpose: Purpose) -> Text {
  if purpose == :speech { "" } else { " {purpose.name}" }
}

// Each group's time for the rest of the sitting.
pub fn remaining(report: Report) -> List<Int> { report.groups.map(group => group.remaining) }

// Each group's time on the current item, and then the unused time.
pub fn times(report: Report) -> (List<Int>, Int) {
  (report.groups.map(group => group.on_this_item), report.unused)
}

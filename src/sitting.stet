// The library's entry point: a sitting that's opened from a plan, and then told what happens.
import ./ledger { Ledger }
import ./plan { Plan, PlanError }
import ./roster { Bid, Roster }
import ./rotation { Rotation }
import ./shares
import ./slots { Funds, Lineup }

pub type Sitting {
  pub readonly plan: Plan,
  pub readonly ledger: Ledger,
  roster: Roster,
  queues: List<List<Bid>>,  // Each item's requests that are still to be heard.
}
  // The seconds that the ledger accounts for are the sitting's length.
  claim @ledger.length == @plan.length_seconds

pub fn Sitting.new(plan: Plan) -> Sitting {
  roster = Roster(plan)
  queues = roster.queues(plan)
  Sitting { plan, ledger: opening_ledger(plan), roster, queues }
}

fn opening_ledger(plan: Plan) -> Ledger {
  base = plan.rules.base_seconds
  bases = base.checked_mul(plan.groups.size * plan.agenda.size) else fail PlanError.too_short
  if bases > plan.length_seconds { fail PlanError.too_short }

  allotments = shares.allot(base, plan.length_seconds - bases, plan.seats(), plan.weights())
  Ledger(plan.length_seconds, allotments, 0, 0)
}

// Each item's speakers, in the order that they'll be called. A Report has the same by name.
pub fn Sitting.running_order(self) -> List<Lineup> {
  var lineups = @lineups()
  for edit lineup in lineups {
    lineup.slots = Rotation(@plan.seats()).alternate(lineup.slots)
  }

  lineups
}

// Who gets time on each item. What a group doesn't need on one item counts toward its next.
fn Sitting.lineups(self) -> List<Lineup> {
  var funds = Funds { by_group: List.filled(@plan.groups.size, 0) }
  var lineups = List<Lineup>()
  for item, queue in @queues {
    for group, account in @ledger.accounts { funds.by_group[group] += account.by_item[item] }
    lineups.push(slots.fill(queue, edit funds, @plan.rules.shortest_speech_seconds))
  }

  lineups
}

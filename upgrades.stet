// A plan mustn't mount a spare while a better one goes unused.
//
// The search prefers tires that aren't on watch, but it judges each by itself, and doesn't count
// its faults, look at those that it has with its neighbors, or prefer more tread. So its spares are
// traded up afterward. That can't take the place of its preference: a trade only puts an unused
// spare where another was, and the search also picks which wheels change and where each tire goes.
import ./buses { Position }
import ./checks
import ./faults { Standard }
import ./plans { Change, Plan }
import ./tires { Tire }

// Says whether another spare would be better than the one that a change mounts. A tire only has
// faults with those on its axle, so the rest of the bus isn't looked at.
fn is_better(other: Tire, change: Change, plan: Plan) -> Bool {
  var axle = copy plan.after[change.position.axle]
  axle.tires[change.position.wheel] = other
  findings = checks.check_axle(axle, plan.limits)
  fault_count = plan.judgment.findings[change.position.axle].size
  tread = change.tire.tread()
  is_deeper = tread < plan.limits.for_role(axle.role).watch_tread_mm and other.tread() > tread
  Standard.passes.allows_findings(findings)
    and (findings.size < fault_count or (findings.size == fault_count and is_deeper))
}

pub spec fn passes_over_none(plan: Plan, unused: [Tire]) -> Bool {
  every change in plan.changes {
    if plan.inspection.spares.has(change.tire) {
      every other in unused { not is_better(other, change, plan) }
    }
  }
}

pub fn unused_by(plan: Plan) -> List<Tire> {
  claim every tire: Tire {
    result.has(tire)
      == (plan.inspection.spares.has(tire) and every change in plan.changes { change.tire != tire })
  }

  plan.inspection.spares.filter(spare => plan.changes.all(change => change.tire != spare))
}

// Returns the plan's changes with one spare traded for a better one, or none if there's no such
// trade.
pub fn traded_up(plan: Plan, unused: [Tire]) -> List<Change>? {
  claim (result is none) == passes_over_none(plan, unused)

  for at, change in plan.changes {
    if not plan.inspection.spares.has(change.tire) { continue }

    // Taking the deepest saves trading up again and again, a hundredth of a millimeter at a time.
    better = unused.filter(other => is_better(other, change, plan))
    var changes = copy plan.changes
    changes[at].tire = better.max_by(other => other.tread()) else continue
    return changes
  }

  none
}

// Trades up until no spare is better. That ends, since each trade leaves fewer faults, or as many
// and more tread.
pub fn upgraded(plan: Plan) -> Plan {
  claim result.inspection == plan.inspection and result.limits == plan.limits
  claim passes_over_none(result, unused_by(result))

  var best = copy plan
  while traded_up(best, unused_by(best)) is some(changes) {
    best = Plan(plan.inspection, plan.limits, changes) catch _ { panic("a better spare passes") }
  }

  best
}

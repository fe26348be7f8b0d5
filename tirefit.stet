// The library's main calls, which judge a bus or a depot, and look for plans that improve verdicts.

pub module

import ./checks { Judgment }
import ./depot_plans { DepotPlan }
import ./depots { Depot, Name }
import ./diagnosis
import ./faults { Standard, Verdict }
import ./fleet { Limits }
import ./inspections { Inspection }
import ./plans { Change, Plan }
import ./search
import ./sharing
import ./standards
import ./upgrades

// `plan` is none if the bus is fit, or if no swaps and spares would improve its verdict.
pub data Advice { judgment: Judgment, plan: Plan? }

// The plan leaves its bus with a better verdict than it had before.
spec fn improves(plan: Plan, before: Verdict) -> Bool {
  match before {
    :fit => false
    :watch => plan.judgment.verdict == :fit
    :off_the_road => plan.judgment.verdict != :off_the_road
  }
}

// A bus that's off the road gets the shortest plan that meets the aim. If the aim is `:fit` and no
// plan meets it, the bus gets the shortest that passes.
pub fn advise(inspection: Inspection, limits: Limits, aim: Standard = :passes) -> Advice {
  spec verdict = result.judgment.verdict

  claim (verdict != :off_the_road) == standards.bus_meets(inspection.axles, limits, :passes)
  claim (verdict == :fit) == standards.bus_meets(inspection.axles, limits, :fit)
  claim diagnosis.is_bus_diagnosis(result.judgment.findings, inspection.axles, limits)

  // What's claimed of every Plan is then true of this bus, under these limits.
  claim if result.plan is some(plan) { plan.inspection == inspection and plan.limits == limits }

  // Nobody is told to work on a fit bus, or to do work that leaves the verdict as it was.
  claim if verdict == :fit { result.plan is none }
  claim if result.plan is some(plan) { not plan.changes.is_empty() and improves(plan, verdict) }

  // No spare is mounted while a better one goes unused.
  claim if result.plan is some(plan) { upgrades.passes_over_none(plan, upgrades.unused_by(plan)) }

  judgment = checks.check_bus(inspection.axles, limits)
  changes = search.propose(inspection, limits, judgment.verdict, aim)
    else return Advice { judgment, plan: none }
  found = Plan(inspection, limits, changes) catch _ { panic("the search's changes fail the check") }
  plan = upgrades.upgraded(found)
  if plan.judgment.verdict == judgment.verdict { panic("the search's changes don't help") }
  Advice { judgment, plan }
}

pub data DepotAdvice {
  judgments: List<Judgment>,  // for each bus, as it stands
  plan: DepotPlan,
  short_of_spares: List<Name>,  // the buses that only have no plan because others get the spares
}

// Shares the rack among the buses that are off the road, in the depot's order, and then among those
// on watch. If the aim is `:fit`, the same buses get back on the road, and they're then made fit
// where the rack allows, in that order, before any bus on watch gets a spare.
pub fn advise_depot(depot: Depot, limits: Limits, aim: Standard = :passes) -> DepotAdvice {
  // What's claimed of every DepotPlan is then true of this depot, under these limits.
  claim result.plan.depot == depot and result.plan.limits == limits

  claim result.judgments.size == depot.buses.size
  claim every index, bus in depot.buses {
    result.judgments[index] == checks.check_bus(bus.axles, limits)
  }

  // Nobody is told to work on a fit bus, or to do work that leaves a verdict as it was.
  claim every index, planned in result.plan.plans {
    if planned is some(plan) { improves(plan, result.judgments[index].verdict) }
  }

  // No spare is mounted while a better one is left on the rack.
  claim every planned in result.plan.plans {
    if planned is some(plan) { upgrades.passes_over_none(plan, result.plan.spares_left()) }
  }

  judgments = checks.check_depot(depot, limits)
  proposal = sharing.propose(depot, limits, aim)
  plan = DepotPlan(depot, limits, proposal.changes) catch _ {
    panic("the shared changes fail the check")
  }

  left = plan.spares_left()
  for index, planned in plan.plans {
    own = planned else continue
    before = judgments[index].verdict
    if before == :fit or own.judgment.verdict == before { panic("the shared changes don't help") }
    if upgrades.traded_up(own, left) is not none { panic("a better spare is left on the rack") }
  }

  DepotAdvice { judgments, plan, short_of_spares: proposal.short_of_spares }
}

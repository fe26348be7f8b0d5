// The library's main call, which judges a bus and looks for a plan that improves its verdict.

pub module

import ./checks { Judgment }
import ./diagnosis
import ./faults { Verdict }
import ./fleet { Limits }
import ./inspections { Inspection }
import ./plans { Change, Plan }
import ./search
import ./standards

// `plan` is none if the bus is fit, or if no swaps and spares would improve its verdict.
pub data Advice { judgment: Judgment, plan: Plan? }

pub fn advise(inspection: Inspection, limits: Limits) -> Advice {
  spec verdict = result.judgment.verdict

  claim (verdict != :off_the_road) == standards.bus_meets(inspection.axles, limits, :passes)
  claim (verdict == :fit) == standards.bus_meets(inspection.axles, limits, :fit)
  claim diagnosis.is_bus_diagnosis(result.judgment.findings, inspection.axles, limits)

  // What's claimed of every Plan is then true of this bus, under these limits.
  claim if result.plan is some(plan) { plan.inspection == inspection and plan.limits == limits }

  // Nobody is told to work on a fit bus, or to do work that leaves the verdict as it was.
  claim if verdict == :fit { result.plan is none }
  claim if result.plan is some(plan) {
    not plan.changes.is_empty() and match verdict {
      :fit => false
      :watch => plan.judgment.verdict == :fit
      :off_the_road => plan.judgment.verdict != :off_the_road
    }
  }

  judgment = checks.check_bus(inspection.axles, limits)
  changes = search.propose(inspection, limits, judgment.verdict)
    else return Advice { judgment, plan: none }
  plan = Plan(inspection, limits, changes) catch _ { panic("the search's changes fail the check") }
  if plan.judgment.verdict == judgment.verdict { panic("the search's changes don't help") }
  Advice { judgment, plan }
}

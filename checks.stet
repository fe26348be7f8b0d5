// Checks tires against a fleet's limits.

pub module

import ./buses { Axle, Axles }
import ./depots { Depot }
import ./diagnosis { once_if }
import ./faults { Fault, Finding, Mismatch, Standard, Verdict }
import ./fleet { Limits, Neighbors, TireLimits }
import ./standards
import ./tires { Depth, Measure, Repair, Tire }

// `findings` has a list for each axle.
pub data Judgment { verdict: Verdict, findings: List<List<Finding>> }

pub fn check_bus(axles: Axles, limits: Limits) -> Judgment {
  claim (result.verdict != :off_the_road) == standards.bus_meets(axles, limits, :passes)
  claim (result.verdict == :fit) == standards.bus_meets(axles, limits, :fit)
  claim diagnosis.is_bus_diagnosis(result.findings, axles, limits)

  // A bus that may run has a tire on every wheel, and never steers on a groove that's too shallow.
  claim if result.verdict != :off_the_road {
    (every axle in axles { not axle.tires.has(none) }) and every mounted in axles[0].tires {
      mounted is some(tire)
        and every groove in tire.grooves_mm { groove >= limits.steer.min_tread_mm }
    }
  }

  // Nor does it run on a tire of the wrong size.
  claim if result.verdict != :off_the_road { standards.sizes_are_approved(axles) }

  // Whatever was typed, none of its wheels carries more than its tire could alone, or than any
  // could.
  claim if result.verdict != :off_the_road {
    every axle in axles {
      every mounted in axle.tires {
        mounted is some(tire)
          and axle.load_kg <= axle.tires.size * min(tire.single_rating_kg, 10_000)
      }
    }
  }

  findings = axles.map(axle => check_axle(axle, limits))
  verdict: Verdict = if findings.all(found => Standard.fit.allows_findings(found)) {
    :fit
  } else if findings.all(found => Standard.passes.allows_findings(found)) {
    :watch
  } else {
    :off_the_road
  }

  Judgment { verdict, findings }
}

// Returns a judgment for each bus, in the depot's order.
pub fn check_depot(depot: Depot, limits: Limits) -> List<Judgment> {
  depot.buses.map(bus => check_bus(bus.axles, limits))
}

// Returns what's wrong with an axle's tires, one by one, in pairs and all together.
pub fn check_axle(axle: Axle, limits: Limits) -> List<Finding> {
  claim every standard: Standard {
    standard.allows_findings(result) == standards.axle_meets(axle, limits, standard)
  }

  claim diagnosis.is_axle_diagnosis(result, axle, limits)

  // A mechanic is sent to each wheel that's empty or has a bad tire, and no good tire is condemned.
  claim every wheel in 0..axle.tires.size {
    condemns(result, wheel) != standards.wheel_meets(axle.tires[wheel], axle, limits, :passes)
  }

  tire_findings(axle, limits) + pair_findings(axle, limits) + spread_findings(axle, limits)
}

spec fn condemns(findings: [Finding], wheel: Int) -> Bool {
  any finding in findings {
    finding.wheels.size == 1
      and finding.wheels[0] == wheel
      and finding.fault.verdict() == :off_the_road
  }
}

fn tire_findings(axle: Axle, limits: Limits) -> List<Finding> {
  claim every standard: Standard {
    standard.allows_findings(result) == standards.every_tire_meets(axle, limits, standard)
  }

  claim every finding: Finding {
    result.count_of(finding) == once_if(diagnosis.wheel_has(finding, axle, limits))
  }

  claim every wheel in 0..axle.tires.size {
    condemns(result, wheel) != standards.wheel_meets(axle.tires[wheel], axle, limits, :passes)
  }

  var findings = List<Finding>()
  for wheel, mounted in axle.tires {
    invariant every standard: Standard {
      standard.allows_findings(findings)
        == every done in axle.tires[..wheel] { standards.wheel_meets(done, axle, limits, standard) }
    }

    invariant every finding: Finding {
      findings.count_of(finding)
        == once_if(diagnosis.wheel_has(finding, axle, limits) and finding.wheels[0] < wheel)
    }

    invariant every other in 0..axle.tires.size {
      condemns(findings, other)
        == (other < wheel and not standards.wheel_meets(axle.tires[other], axle, limits, :passes))
    }

    faults: List<Fault> = match mounted {
      some(tire) => check_tire(tire, axle, limits)
      none => [:no_tire]
    }

    findings += at_wheels([wheel], faults)
  }

  findings
}

fn pair_findings(axle: Axle, limits: Limits) -> List<Finding> {
  claim every standard: Standard {
    standard.allows_findings(result) == standards.pairs_match(axle, limits, standard)
  }

  claim every finding: Finding {
    result.count_of(finding) == once_if(diagnosis.pair_has(finding, axle, limits))
  }

  claim every finding in result { finding.wheels.size == 2 }

  var findings = List<Finding>()
  for (left, right) in axle.pairs() {
    if axle.tires[left] is some(a) and axle.tires[right] is some(b) {
      findings += at_wheels([left, right], check_pair(a, b, limits))
    }
  }

  findings
}

// For each measure, only the two tires that differ most are reported.
fn spread_findings(axle: Axle, limits: Limits) -> List<Finding> {
  claim every standard: Standard {
    standard.allows_findings(result) == standards.whole_axle_matches(axle, limits, standard)
  }

  claim every finding: Finding {
    result.count_of(finding) == once_if(diagnosis.whole_axle_has(finding, axle, limits))
  }

  claim every finding in result { finding.wheels.size == 2 }

  var findings = List<Finding>()
  for measure in Measure.all {
    (wheels, gap) = widest_gap(axle.tires, measure)
    if gap_fault(:axle, measure, gap, limits) is some(fault) {
      findings.push(Finding { wheels, fault })
    }
  }

  findings
}

// Returns the two wheels whose tires differ most, and by how much. If none differ, there are no
// such wheels.
fn widest_gap(tires: [Tire?], measure: Measure) -> (List<Size>, Depth) {
  claim diagnosis.none_differ_more(tires, measure, result.1)
  claim result.1 == 0 or diagnosis.are_first_to_differ(result.0, tires, measure, result.1)

  var wheels = List<Size>(), widest: Depth = 0
  for right in 0..tires.size {
    for left in 0..right {
      // No two tires that have been compared differ by more than `widest`.
      invariant diagnosis.none_differ_more(tires[..right], measure, widest)
      invariant every i in 0..left {
        if tires[i] is some(a) and tires[right] is some(b) {
          diagnosis.differ_by(a, b, measure) <= widest
        }
      }

      // Only a wider gap replaces `wheels`, so the first of a tie is kept.
      invariant widest == 0 or diagnosis.are_first_to_differ(wheels, tires, measure, widest)

      if tires[left] is some(a) and tires[right] is some(b) and a.gap_to(b, measure) > widest {
        wheels = [left, right]
        widest = a.gap_to(b, measure)
      }
    }
  }

  (wheels, widest)
}

fn at_wheels(wheels: [Size], faults: [Fault]) -> List<Finding> {
  claim every finding: Finding {
    result.count_of(finding)
      == if finding.wheels == wheels { faults.count_of(finding.fault) } else { 0 }
  }

  faults.map(fault => Finding { wheels: copy wheels, fault })
}

// Returns what's wrong with running two tires side by side at one end of a dual axle.
pub fn check_pair(a: Tire, b: Tire, limits: Limits) -> List<Fault> {
  claim every standard: Standard {
    standard.allows_all(result) == standards.tires_match(a, b, limits.pair, standard)
  }

  claim every fault: Fault {
    result.count_of(fault) == once_if(diagnosis.neighbors_have(fault, a, b, :pair, limits))
  }

  Measure.all.filter_map(measure => gap_fault(:pair, measure, a.gap_to(b, measure), limits))
}

fn gap_fault(among: Neighbors, measure: Measure, gap: Depth, limits: Limits) -> Fault? {
  tolerance = limits.tolerance(among, measure)
  if gap > tolerance.max {
    :mismatched(Mismatch { among, measure, gap, limit: tolerance.max })
  } else if gap > tolerance.watch {
    :nearly_mismatched(Mismatch { among, measure, gap, limit: tolerance.watch })
  } else {
    none
  }
}

// Returns what's wrong with a tire, or would be, on this axle. Its neighbors aren't looked at.
pub fn check_tire(tire: Tire, axle: Axle, limits: Limits) -> List<Fault> {
  claim every standard: Standard {
    standard.allows_all(result) == standards.tire_meets(tire, axle, limits, standard)
  }

  claim every fault: Fault {
    result.count_of(fault) == once_if(diagnosis.tire_has(fault, tire, axle, limits))
  }

  own = limits.for_role(axle.role)
  var faults = List<Fault>()
  if tread_fault(tire, own) is some(fault) { faults.push(fault) }
  if repair_fault(tire, :puncture, own.max_punctures) is some(fault) { faults.push(fault) }
  if repair_fault(tire, :section, own.max_sections) is some(fault) { faults.push(fault) }
  if tire.is_retread and not own.allows_retreads { faults.push(:retread_banned) }
  if load_fault(tire, axle) is some(fault) { faults.push(fault) }
  range = axle.diameter_mm
  if not range.min <= tire.diameter_mm <= range.max {
    faults.push(:wrong_diameter(tire.diameter_mm, range))
  }

  if tire.uneven_wear(limits.uneven_wear_mm) is some(wear) {
    faults.push(:uneven_wear(wear, tire.groove_gap(), limits.uneven_wear_mm))
  }

  faults
}

fn tread_fault(tire: Tire, limits: TireLimits) -> Fault? {
  tread = tire.tread()
  if tread < limits.min_tread_mm { return :worn_out(tread, limits.min_tread_mm) }
  if tread < limits.watch_tread_mm { return :low_tread(tread, limits.watch_tread_mm) }
  none
}

fn repair_fault(tire: Tire, kind: Repair, limit: Size) -> Fault? {
  count = tire.repairs.count(repair => repair == kind)
  if count > limit { :too_many_repairs(kind, count, limit) } else { none }
}

// An axle's tires share its load equally, so a strong one doesn't make up for a weak one.
fn load_fault(tire: Tire, axle: Axle) -> Fault? {
  claim (result is none) == standards.carries_its_share(tire, axle)

  rating = match axle.wheels {
    :single => tire.single_rating_kg
    :dual => tire.dual_rating_kg else return :not_rated_for_pairs
  }

  share = axle.load_kg.ceil_div(axle.wheels.count)
  if rating < share { :overloaded(rating, share) } else { none }
}

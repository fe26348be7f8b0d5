// What can be wrong with a bus's tires, and how serious each thing is.

pub module

import ./buses { DiameterRange }
import ./fleet { Neighbors, Tolerance }
import ./tires { Depth, Diameter, Kilograms, Measure, Repair, Wear }

pub type Verdict = fit | watch | off_the_road

// What's asked of a bus: that it may run, even if it's on watch, or that it has no fault at all.
pub type Standard = passes | fit

pub fn Standard.allows(self, verdict: Verdict) -> Bool {
  match verdict {
    :fit => true
    :watch => self is :passes
    :off_the_road => false
  }
}

// Returns the most that neighbors may differ by.
pub fn Standard.max_gap(self, tolerance: Tolerance) -> Depth {
  match self {
    :passes => tolerance.max
    :fit => tolerance.watch
  }
}

// `limit` is the one that `gap` is over: the maximum if it's over that, or else the one for watch.
pub data Mismatch { among: Neighbors, measure: Measure, gap: Depth, limit: Depth }

pub type Fault =
  | no_tire
  | worn_out(tread: Depth, limit: Depth)
  | low_tread(tread: Depth, limit: Depth)
  | uneven_wear(wear: Wear, gap: Depth, limit: Depth)
  | too_many_repairs(repair: Repair, count: Size, limit: Size)
  | retread_banned
  | not_rated_for_pairs
  | overloaded(rating: Kilograms, share: Kilograms)
  | wrong_diameter(diameter: Diameter, range: DiameterRange)
  | mismatched(Mismatch)
  | nearly_mismatched(Mismatch)

// Returns the best verdict that a bus with this fault can get.
pub fn Fault.verdict(self) -> Verdict {
  match self {
    :low_tread(_, _) | :uneven_wear(_, _, _) | :nearly_mismatched(_) => :watch
    :no_tire | :mismatched(_) => :off_the_road
    :worn_out(_, _) | :too_many_repairs(_, _, _) | :retread_banned => :off_the_road
    :not_rated_for_pairs | :overloaded(_, _) | :wrong_diameter(_, _) => :off_the_road
  }
}

pub fn Standard.allows_all(self, faults: [Fault]) -> Bool {
  faults.all(fault => @allows(fault.verdict()))
}

// A fault on an axle. `wheels` are the one or two that it's about, as indexes into its `tires`.
pub data Finding { wheels: List<Size>, fault: Fault }

pub fn Standard.allows_findings(self, findings: [Finding]) -> Bool {
  findings.all(finding => @allows(finding.fault.verdict()))
}

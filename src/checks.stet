// Checks tires against a fleet's limits.
import ./buses { Axle }
import ./faults { Fault, Standard }
import ./fleet { Limits, TireLimits }
import ./standards
import ./tires { Repair, Tire }

// Returns what's wrong with a tire, or would be, on this axle. Its neighbors aren't looked at.
pub fn check_tire(tire: Tire, axle: Axle, limits: Limits) -> List<Fault> {
  claim every standard: Standard {
    standard.allows_all(result) == standards.tire_meets(tire, axle, limits, standard)
  }

  own = limits.for_role(axle.role)
  var faults = List<Fault>()
  if tread_fault(tire, own) is some(fault) { faults.push(fault) }
  if repair_fault(tire, :puncture, own.max_punctures) is some(fault) { faults.push(fault) }
  if repair_fault(tire, :section, own.max_sections) is some(fault) { faults.push(fault) }
  if tire.is_retread and not own.allows_retreads { faults.push(:retread_banned) }
  if load_fault(tire, axle) is some(fault) { faults.push(fault) }
  if axle.diameter_mm is some(range) and not range.min <= tire.diameter_mm <= range.max {
    faults.push(:wrong_diameter(tire.diameter_mm, range))
  }

  if tire.uneven_wear(limits.uneven_wear_mm) is some(wear) {
    faults.push(:uneven_wear(wear, tire.groove_gap(), limits.uneven_wear_mm))
  }

  faults
}

fn tread_fault(tire: Tire, limits: TireLimits) -> Fault? {
  tread = tire.tread()
  if tread < limits.min_tread_mm { return :worn_out(tread, limits.min_tread_mm) }
  if tread < limits.watch_tread_mm { return :low_tread(tread, limits.watch_tread_mm) }
  none
}

fn repair_fault(tire: Tire, kind: Repair, limit: Size) -> Fault? {
  count = tire.repairs.count(repair => repair == kind)
  if count > limit { :too_many_repairs(kind, count, limit) } else { none }
}

// An axle's tires share its load equally, so a strong one doesn't make up for a weak one.
fn load_fault(tire: Tire, axle: Axle) -> Fault? {
  claim (result is none) == standards.carries_its_share(tire, axle)

  rating = match axle.wheels {
    :single => tire.single_rating_kg
    :dual => tire.dual_rating_kg else return :not_rated_for_pairs
  }

  share = axle.load_kg.ceil_div(axle.wheels.count)
  if rating < share { :overloaded(rating, share) } else { none }
}

// What it means for tires to be acceptable. These functions never run. They're written apart from
// the checks, which are proved to agree with them.
import ./buses { Axle }
import ./faults { Standard }
import ./fleet { Limits }
import ./tires { Tire }

pub spec fn tire_meets(tire: Tire, axle: Axle, limits: Limits, standard: Standard) -> Bool {
  own = match axle.role {
    :steer => limits.steer
    :drive => limits.drive
    :trailing => limits.trailing
  }

  (every groove in tire.grooves_mm { groove >= own.min_tread_mm })
    and tire.repairs.count(repair => repair == :puncture) <= own.max_punctures
    and tire.repairs.count(repair => repair == :section) <= own.max_sections
    and (own.allows_retreads or not tire.is_retread)
    and carries_its_share(tire, axle)
    and (if axle.diameter_mm is some(range) { range.min <= tire.diameter_mm <= range.max })
    and if standard is :fit {
      (every groove in tire.grooves_mm { groove >= own.watch_tread_mm })
        and tire.groove_gap() <= limits.uneven_wear_mm
    }
}

pub spec fn carries_its_share(tire: Tire, axle: Axle) -> Bool {
  match axle.wheels {
    :single => 2 * tire.single_rating_kg >= axle.load_kg
    :dual => tire.dual_rating_kg is some(rating) and 4 * rating >= axle.load_kg
  }
}

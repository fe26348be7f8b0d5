// What it means for tires to be acceptable. These functions never run. They're written apart from
// the checks, which are proved to agree with them.
import ./buses { Axle }
import ./faults { Standard }
import ./fleet { Limits, Matching, TireLimits }
import ./tires { Tire }

pub spec fn limits_on(axle: Axle, limits: Limits) -> TireLimits {
  match axle.role {
    :steer => limits.steer
    :drive => limits.drive
    :trailing => limits.trailing
  }
}

pub spec fn tire_meets(tire: Tire, axle: Axle, limits: Limits, standard: Standard) -> Bool {
  own = limits_on(axle, limits)
  (every groove in tire.grooves_mm { groove >= own.min_tread_mm })
    and tire.repairs.count(repair => repair == :puncture) <= own.max_punctures
    and tire.repairs.count(repair => repair == :section) <= own.max_sections
    and (own.allows_retreads or not tire.is_retread)
    and carries_its_share(tire, axle)
    and axle.diameter_mm.min <= tire.diameter_mm <= axle.diameter_mm.max
    and if standard is :fit {
      (every groove in tire.grooves_mm { groove >= own.watch_tread_mm })
        and tire.groove_gap() <= limits.uneven_wear_mm
    }
}

pub spec fn carries_its_share(tire: Tire, axle: Axle) -> Bool {
  match axle.wheels {
    :single => 2 * tire.single_rating_kg >= axle.load_kg
    :dual => tire.dual_rating_kg is some(rating) and 4 * rating >= axle.load_kg
  }
}

pub spec fn tires_match(a: Tire, b: Tire, matching: Matching, standard: Standard) -> Bool {
  diameter_gap = max(a.diameter_mm - b.diameter_mm, b.diameter_mm - a.diameter_mm)
  tread_gap = max(a.tread() - b.tread(), b.tread() - a.tread())
  match standard {
    :passes => diameter_gap <= matching.diameter_mm.max and tread_gap <= matching.tread_mm.max
    :fit => diameter_gap <= matching.diameter_mm.watch and tread_gap <= matching.tread_mm.watch
  }
}

// An empty position is a fault of its own, and not a mismatch.
pub spec fn wheels_match(a: Tire?, b: Tire?, matching: Matching, standard: Standard) -> Bool {
  if a is some(one) and b is some(other) { tires_match(one, other, matching, standard) }
}

pub spec fn wheel_meets(mounted: Tire?, axle: Axle, limits: Limits, standard: Standard) -> Bool {
  mounted is some(tire) and tire_meets(tire, axle, limits, standard)
}

pub spec fn every_tire_meets(axle: Axle, limits: Limits, standard: Standard) -> Bool {
  every mounted in axle.tires { wheel_meets(mounted, axle, limits, standard) }
}

pub spec fn pairs_match(axle: Axle, limits: Limits, standard: Standard) -> Bool {
  if axle.wheels is :dual {
    wheels_match(axle.tires[0], axle.tires[1], limits.pair, standard)
      and wheels_match(axle.tires[2], axle.tires[3], limits.pair, standard)
  }
}

pub spec fn whole_axle_matches(axle: Axle, limits: Limits, standard: Standard) -> Bool {
  every a in axle.tires {
    every b in axle.tires { wheels_match(a, b, limits.axle, standard) }
  }
}

pub spec fn axle_meets(axle: Axle, limits: Limits, standard: Standard) -> Bool {
  every_tire_meets(axle, limits, standard)
    and pairs_match(axle, limits, standard)
    and whole_axle_matches(axle, limits, standard)
}

pub spec fn bus_meets(axles: [Axle], limits: Limits, standard: Standard) -> Bool {
  every axle in axles { axle_meets(axle, limits, standard) }
}

// Each tire is of a size that was given for its axle. A bus that passes without this is the harm to
// rule out, so it doesn't use the rules above.
pub spec fn sizes_are_approved(axles: [Axle]) -> Bool {
  every axle in axles {
    every mounted in axle.tires {
      mounted is some(tire) and axle.diameter_mm.min <= tire.diameter_mm <= axle.diameter_mm.max
    }
  }
}

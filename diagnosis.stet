// Which faults tires have, with which numbers and on which wheels. Like standards.stet, this never
// runs, and the checks are proved to agree with it.
import ./buses { Axle }
import ./faults { Fault, Finding, Mismatch }
import ./fleet { Limits, Matching, Neighbors, Tolerance }
import ./standards
import ./tires { Grooves, Measure, Millimeters, Tire, Wear }

// How many times a fault is to be listed.
pub spec fn once_if(is_present: Bool) -> Int { Int(is_present) }

// A groove is worn if it's shallower than halfway between the shallowest and the deepest.
pub spec fn is_worn(groove: Millimeters, tire: Tire) -> Bool {
  2 * (groove - tire.tread()) < tire.groove_gap()
}

// The two middle grooves, which are the same one if there's an odd number.
spec fn middle_of(grooves: Grooves) -> [Millimeters] {
  [grooves[(grooves.size - 1) / 2], grooves[grooves.size / 2]]
}

// Names the pattern by how often the grooves change between worn and not, across the tread. A band
// between the shoulders has to reach the middle.
pub spec fn wear_of(tire: Tire) -> Wear {
  grooves = tire.grooves_mm
  edges = range_list(1, grooves.size)
    .count(i => is_worn(grooves[i - 1], tire) != is_worn(grooves[i], tire))
  reaches_middle = any groove in middle_of(grooves) {
    is_worn(groove, tire) != is_worn(grooves[0], tire)
  }

  match edges {
    1 => :one_shoulder
    2 if reaches_middle => if is_worn(grooves[0], tire) { :both_shoulders } else { :center }
    else => :irregular
  }
}

// A mechanic who's sent after a cause of wear can see its sign on the tire. This is the harm to
// rule out, so it doesn't depend on which grooves count as worn.
pub spec fn grooves_show(wear: Wear, grooves: Grooves) -> Bool {
  left = grooves[0]
  right = grooves[grooves.size - 1]
  match wear {
    :center => any groove in middle_of(grooves) { groove < left and groove < right }
    :both_shoulders => any groove in middle_of(grooves) { groove > left and groove > right }
    :one_shoulder => left != right
    :irregular => true  // It names no part of the tread.
  }
}

pub spec fn tire_has(fault: Fault, tire: Tire, axle: Axle, limits: Limits) -> Bool {
  own = standards.limits_on(axle, limits)
  match fault {
    :worn_out(tread, limit) => tread == tire.tread() and tread < limit and limit == own.min_tread_mm
    :low_tread(tread, limit) => {
      tread == tire.tread() and own.min_tread_mm <= tread < limit and limit == own.watch_tread_mm
    }
    :uneven_wear(wear, gap, limit) => {
      gap == tire.groove_gap()
        and gap > limit
        and limit == limits.uneven_wear_mm
        and wear == wear_of(tire)
    }
    :too_many_repairs(kind, count, limit) => {
      count == tire.repairs.count(repair => repair == kind)
        and count > limit
        and limit == match kind {
          :puncture => own.max_punctures
          :section => own.max_sections
        }
    }
    :retread_banned => tire.is_retread and not own.allows_retreads
    :not_rated_for_pairs => axle.wheels is :dual and tire.dual_rating_kg is none
    :overloaded(rating, share) => {
      // The share is the least whole load that, on every wheel, would carry the axle's.
      rating < share and match axle.wheels {
        :single => tire.single_rating_kg == rating and 0 <= 2 * share - axle.load_kg < 2
        :dual => tire.dual_rating_kg == rating and 0 <= 4 * share - axle.load_kg < 4
      }
    }
    :wrong_diameter(diameter, range) => {
      diameter == tire.diameter_mm
        and axle.diameter_mm == range
        and (diameter < range.min or diameter > range.max)
    }
    :no_tire | :mismatched(_) | :nearly_mismatched(_) => false
  }
}

pub spec fn differ_by(a: Tire, b: Tire, measure: Measure) -> Millimeters {
  match measure {
    :diameter => max(a.diameter_mm - b.diameter_mm, b.diameter_mm - a.diameter_mm)
    :tread => max(a.tread() - b.tread(), b.tread() - a.tread())
  }
}

spec fn tolerance_for(mismatch: Mismatch, limits: Limits) -> Tolerance {
  match (mismatch.among, mismatch.measure) {
    (:pair, :diameter) => limits.pair.diameter_mm
    (:pair, :tread) => limits.pair.tread_mm
    (:axle, :diameter) => limits.axle.diameter_mm
    (:axle, :tread) => limits.axle.tread_mm
  }
}

pub spec fn neighbors_have(
  fault: Fault,
  a: Tire,
  b: Tire,
  among: Neighbors,
  limits: Limits,
) -> Bool {
  :mismatched(mismatch) | :nearly_mismatched(mismatch) = fault else return false
  tolerance = tolerance_for(mismatch, limits)
  mismatch.among == among
    and mismatch.gap == differ_by(a, b, mismatch.measure)
    and mismatch.gap > mismatch.limit
    and if fault is :mismatched(_) {
      mismatch.limit == tolerance.max
    } else {
      mismatch.limit == tolerance.watch and mismatch.gap <= tolerance.max
    }
}

pub spec fn wheel_has(finding: Finding, axle: Axle, limits: Limits) -> Bool {
  [wheel] = finding.wheels else return false
  wheel < axle.tires.size and match axle.tires[wheel] {
    some(tire) => tire_has(finding.fault, tire, axle, limits)
    none => finding.fault is :no_tire
  }
}

pub spec fn pair_has(finding: Finding, axle: Axle, limits: Limits) -> Bool {
  [left, right] = finding.wheels else return false
  axle.wheels is :dual
    and (left, right) is (0, 1) | (2, 3)
    and axle.tires[left] is some(a)
    and axle.tires[right] is some(b)
    and neighbors_have(finding.fault, a, b, :pair, limits)
}

pub spec fn none_differ_more(tires: [Tire?], measure: Measure, gap: Millimeters) -> Bool {
  every a in tires {
    every b in tires {
      if a is some(one) and b is some(other) { differ_by(one, other, measure) <= gap }
    }
  }
}

// The tires on these two wheels differ by `gap`, and any two that are further left differ by less.
pub spec fn are_first_to_differ(
  wheels: [Size],
  tires: [Tire?],
  measure: Measure,
  gap: Millimeters,
) -> Bool {
  [left, right] = wheels else return false
  left < right < tires.size
    and tires[left] is some(a)
    and tires[right] is some(b)
    and differ_by(a, b, measure) == gap
    and every j in 0..=right {
      every i in 0..j {
        if (j < right or i < left) and tires[i] is some(one) and tires[j] is some(other) {
          differ_by(one, other, measure) < gap
        }
      }
    }
}

pub spec fn whole_axle_has(finding: Finding, axle: Axle, limits: Limits) -> Bool {
  [left, right] = finding.wheels else return false
  :mismatched(mismatch) | :nearly_mismatched(mismatch) = finding.fault else return false
  left < right < axle.tires.size
    and axle.tires[left] is some(a)
    and axle.tires[right] is some(b)
    and neighbors_have(finding.fault, a, b, :axle, limits)
    and none_differ_more(axle.tires, mismatch.measure, mismatch.gap)
    and are_first_to_differ(finding.wheels, axle.tires, mismatch.measure, mismatch.gap)
}

// `findings` has each fault of the axle once, on the wheels that it's about, and nothing else.
pub spec fn is_axle_diagnosis(findings: [Finding], axle: Axle, limits: Limits) -> Bool {
  every finding: Finding {
    findings.count_of(finding) == once_if(
      wheel_has(finding, axle, limits)
        or pair_has(finding, axle, limits)
        or whole_axle_has(finding, axle, limits)
    )
  }
}

pub spec fn is_bus_diagnosis(findings: [List<Finding>], axles: [Axle], limits: Limits) -> Bool {
  findings.size == axles.size
    and every index, axle in axles { is_axle_diagnosis(findings[index], axle, limits) }
}

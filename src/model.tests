// A slow, plain planner that's written from the rules alone, and small buses to try it on.
import random
import ./buses { Axle }
import ./faults { Standard }
import ./fleet { Limits, Matching, Role }
import ./inspections { Inspection }
import ./samples { axle, tire }
import ./tires { Depth, Diameter, Millimeters, Tire }

fn shallowest(tire: Tire) -> Depth { tire.grooves_mm.sorted()[0] }

fn suits(tire: Tire, axle: Axle, limits: Limits, standard: Standard) -> Bool {
  own = match axle.role {
    :steer => limits.steer
    :drive => limits.drive
    :trailing => limits.trailing
  }

  rating = if axle.tires.size == 2 { tire.single_rating_kg } else { tire.dual_rating_kg else 0 }
  is_legal = shallowest(tire) >= own.min_tread_mm
    and tire.repairs.count(repair => repair == :puncture) <= own.max_punctures
    and tire.repairs.count(repair => repair == :section) <= own.max_sections
    and (own.allows_retreads or not tire.is_retread)
    and rating * axle.tires.size >= axle.load_kg
  is_good = shallowest(tire) >= own.watch_tread_mm
    and tire.grooves_mm.all(groove => groove - shallowest(tire) <= limits.uneven_wear_mm)
  is_legal and (is_good or standard is :passes)
}

fn are_alike(a: Tire, b: Tire, matching: Matching, standard: Standard) -> Bool {
  diameters = (a.diameter_mm - b.diameter_mm).abs()
  treads = (shallowest(a) - shallowest(b)).abs()
  match standard {
    :passes => diameters <= matching.diameter_mm.max and treads <= matching.tread_mm.max
    :fit => diameters <= matching.diameter_mm.watch and treads <= matching.tread_mm.watch
  }
}

// Tries every free tire on every position that's left, with at most `budget` more changes. `placed`
// has the tires that were chosen for the first of these axles.
fn can_finish(
  axles: [Axle],
  placed: [Tire],
  free: [Tire],
  limits: Limits,
  standard: Standard,
  budget: Int,
) -> Bool {
  axle = axles.first() else return true
  wheel = placed.size
  if wheel == axle.tires.size {
    return can_finish(axles[1..], [], free, limits, standard, budget)
  }

  is_second_of_pair = axle.tires.size == 4 and wheel % 2 == 1
  free.any(tire => {
    left = if axle.tires[wheel] == tire { budget } else { budget - 1 }
    left >= 0
      and suits(tire, axle, limits, standard)
      and placed.all(other => are_alike(tire, other, limits.axle, standard))
      and (not is_second_of_pair or are_alike(tire, placed[wheel - 1], limits.pair, standard))
      and can_finish(
        axles,
        placed + [tire],
        free.filter(other => other != tire),
        limits,
        standard,
        left,
      )
  })
}

// Says whether any lineup that changes at most `budget` positions meets the standard.
pub fn is_possible(
  inspection: Inspection,
  limits: Limits,
  standard: Standard,
  budget: Int,
) -> Bool {
  var stock = copy inspection.spares
  for axle in inspection.axles { stock += axle.tires.filter_map(mounted => mounted) }
  can_finish(inspection.axles, [], stock, limits, standard, budget)
}

// The measurements fall on both sides of the sample limits, and often exactly on them.
fn random_tire(edit rng: random.Rng, name: Str) -> Tire {
  tread = Millimeters(rng.between(3, 8))
  deepest = tread + (if rng.chance(0.1) { 3 } else { 0 })
  Tire {
    ..tire(name, [deepest, tread], Diameter(1000 + 2 * rng.below(8))),
    repairs: if rng.chance(0.1) { [:section] } else { [] },
    is_retread: rng.chance(0.2),
    dual_rating_kg: if rng.chance(0.05) { 2999 } else { 3000 },
  }
}

// Makes a bus with 4 to 8 wheels and up to 4 spares.
pub fn small_inspection(seed: Int) -> Inspection {
  var rng = random.new(seed)
  layouts: List<List<Size>> = [[2, 2], [2, 4], [2, 4], [2, 2, 2], [2, 4, 2], [4, 4]]
  var axles = List<Axle>()
  for index, count in layouts[rng.below(layouts.size)] {
    var tires = List<Tire?>()
    for wheel in 0..count {
      tires.push(if rng.chance(0.05) { none } else { random_tire(edit rng, "T{index}{wheel}") })
    }

    axles.push(axle(Role.all[index], tires))
  }

  var spares = List<Tire>()
  for index in 0..rng.below(5) { spares.push(random_tire(edit rng, "S{index}")) }
  Inspection(axles, spares)
}

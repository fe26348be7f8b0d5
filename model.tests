// A slow, plain planner that's written from the rules alone, and small buses to try it on.
import random
import ./buses { Axle, Axles }
import ./checks
import ./faults { Standard }
import ./fleet { Limits, Matching, Role }
import ./inspections { Inspection }
import ./masks { Mask }
import ./plans { Plan }
import ./report
import ./samples { axle, tire }
import ./tires { Depth, Diameter, Millimeters, Tire }

fn shallowest(tire: Tire) -> Depth { tire.grooves_mm.sorted()[0] }

fn suits(tire: Tire, axle: Axle, limits: Limits, standard: Standard) -> Bool {
  own = match axle.role {
    :steer => limits.steer
    :drive => limits.drive
    :trailing => limits.trailing
  }

  rating = if axle.tires.size == 2 { tire.single_rating_kg } else { tire.dual_rating_kg else 0 }
  is_legal = shallowest(tire) >= own.min_tread_mm
    and tire.repairs.count(repair => repair == :puncture) <= own.max_punctures
    and tire.repairs.count(repair => repair == :section) <= own.max_sections
    and (own.allows_retreads or not tire.is_retread)
    and rating * axle.tires.size >= axle.load_kg
    and axle.diameter_mm.min <= tire.diameter_mm <= axle.diameter_mm.max
  is_good = shallowest(tire) >= own.watch_tread_mm
    and tire.grooves_mm.all(groove => groove - shallowest(tire) <= limits.uneven_wear_mm)
  is_legal and (is_good or standard is :passes)
}

fn are_alike(a: Tire, b: Tire, matching: Matching, standard: Standard) -> Bool {
  diameters = (a.diameter_mm - b.diameter_mm).abs()
  treads = (shallowest(a) - shallowest(b)).abs()
  match standard {
    :passes => diameters <= matching.diameter_mm.max and treads <= matching.tread_mm.max
    :fit => diameters <= matching.diameter_mm.watch and treads <= matching.tread_mm.watch
  }
}

// A set of tires, with a bit for each one in the stock.
type TireSet = Int

// For each set of tires that would do, the fewest changes that it takes.
type Ways = Map<TireSet, Int>

fn keep_fewest(edit ways: Ways, used: TireSet, changes: Int) {
  ways[used] = min(changes, ways.get(used) else changes)
}

// Tries every tire on every wheel of one axle.
fn ways_to_fill(axle: Axle, stock: [Tire], limits: Limits, standard: Standard) -> Ways {
  suitable = List.filled_by(stock.size, i => i).filter(i => suits(stock[i], axle, limits, standard))
  var rows: List<List<Int>> = [[]]
  for wheel in 0..axle.tires.size {
    is_second_of_pair = axle.tires.size == 4 and wheel % 2 == 1
    rows = rows.flat_map(row => {
      suitable
        .filter(i => {
          not row.has(i)
            and row.all(other => are_alike(stock[i], stock[other], limits.axle, standard))
            and (not is_second_of_pair
              or are_alike(stock[i], stock[row[wheel - 1]], limits.pair, standard))
        })
        .map(i => row + [i])
    })
  }

  var ways = Ways()
  for row in rows {
    var changes = 0
    for wheel, i in row {
      if axle.tires[wheel] != stock[i] { changes += 1 }
    }

    keep_fewest(edit ways, row.sum(i => 1 << i), changes)
  }

  ways
}

// Returns the fewest positions that any lineup which meets the standard changes, or none if there's
// no such lineup. Axles only affect each other by the tires that they use up, so every way to fill
// an axle is tried with every set of tires that would fill those before it.
pub fn fewest_changes(inspection: Inspection, limits: Limits, standard: Standard) -> Int? {
  var stock = copy inspection.spares
  for axle in inspection.axles { stock += axle.tires.filter_map(mounted => mounted) }

  var so_far = Ways.of_pairs([(0, 0)])
  for axle in inspection.axles {
    var next = Ways()
    for taken, more in ways_to_fill(axle, stock, limits, standard) {
      for used, changes in so_far {
        if (used & taken) == 0 { keep_fewest(edit next, used | taken, changes + more) }
      }
    }

    so_far = next
  }

  so_far.values().min()
}

pub fn spares_in(set: Mask, rack: [Tire]) -> List<Tire> {
  List.filled_by(rack.size, i => i).filter(i => (set & (1 << i)) != 0).map(i => rack[i])
}

// Tries every set of spares, and returns the smallest with which a bus can meet the standard.
pub fn enough_for(axles: Axles, rack: [Tire], limits: Limits, standard: Standard) -> List<Mask> {
  masks.smallest(List.filled_by(1 << rack.size, set => set).filter(set => {
    fewest_changes(Inspection(axles, spares_in(set, rack)), limits, standard) is not none
  }))
}

// Returns the unused spares that would be better than one that the plan mounts, going by the lines
// that the report would have for the whole bus.
pub fn better_spares(plan: Plan, unused: [Tire]) -> List<Tire> {
  lines = report.judgment_text(plan.after, plan.judgment).lines().map(line => copy line)
  unused.filter(other => {
    plan.changes.filter(change => plan.inspection.spares.has(change.tire)).any(change => {
      var axles = copy plan.after
      axles[change.position.axle].tires[change.position.wheel] = other
      instead = report.judgment_text(axles, checks.check_bus(axles, plan.limits))
      is_shallow = lines.any(line => {
        line.contains("({change.tire.serial})") and line.contains("shallowest groove")
      })

      is_deeper = is_shallow and shallowest(other) > shallowest(change.tire)
      count = instead.lines().size
      not instead.starts_with("OFF") and (count < lines.size or (count == lines.size and is_deeper))
    })
  })
}

// The measurements fall on both sides of the sample limits, and often exactly on them.
fn random_tire(edit rng: random.Rng, name: Str) -> Tire {
  tread = Millimeters(rng.between(3, 8))
  deepest = tread + (if rng.chance(0.1) { 3 } else { 0 })
  Tire {
    ..tire(name, [deepest, tread], Diameter(1000 + 2 * rng.below(8))),
    repairs: if rng.chance(0.1) { [:section] } else { [] },
    is_retread: rng.chance(0.2),
    dual_rating_kg: if rng.chance(0.05) { 2999 } else { 3000 },
  }
}

// Makes a bus with 4 to 8 wheels and up to 4 spares.
pub fn small_inspection(seed: Int) -> Inspection {
  var rng = random.new(seed)
  layouts: List<List<Size>> = [[2, 2], [2, 4], [2, 4], [2, 2, 2], [2, 4, 2], [4, 4]]
  var axles = List<Axle>()
  for index, count in layouts[rng.below(layouts.size)] {
    var tires = List<Tire?>()
    for wheel in 0..count {
      tires.push(if rng.chance(0.05) { none } else { random_tire(edit rng, "T{index}{wheel}") })
    }

    axles.push(axle(Role.all[index], tires))
  }

  var spares = List<Tire>()
  for index in 0..rng.below(5) { spares.push(random_tire(edit rng, "S{index}")) }
  Inspection(axles, spares)
}

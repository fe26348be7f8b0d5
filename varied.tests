// Draws buses and limits in which any of the rules may be the one that decides.
import random { Rng }
import ./buses { Axle, DiameterRange }
import ./depots { Bus, Depot }
import ./fleet { Limits, Matching, Role, TireLimits, Tolerance }
import ./inspections { Inspection }
import ./model
import ./samples
import ./tires { Depth, Kilograms, Millimeters, Repair, Tire }

// Its lengths are a few steps apart, so they're often exactly at a limit or just past it.
type Source { rng: Rng, step: Millimeters, is_well_kept: Bool }

fn Source.steps(edit self, low: Int, high: Int) -> Millimeters { @step * @rng.between(low, high) }

fn Source.tire_limits(edit self) -> TireLimits {
  min_tread_mm = @steps(2, 4)
  TireLimits {
    min_tread_mm,
    watch_tread_mm: min_tread_mm + @steps(0, 1),
    max_punctures: @rng.below(3),
    max_sections: @rng.below(2),
    allows_retreads: @rng.chance(0.6),
  }
}

fn Source.tolerance(edit self, low: Int, high: Int) -> Tolerance {
  watch = @steps(low, high)
  Tolerance { watch, max: watch + @steps(0, 2) }
}

// An axle's tolerances are usually wider than a pair's, but nothing says that they have to be.
fn Source.limits(edit self) -> Limits {
  Limits {
    steer: @tire_limits(),
    drive: @tire_limits(),
    trailing: @tire_limits(),
    uneven_wear_mm: @steps(1, 3),
    pair: Matching { diameter_mm: @tolerance(1, 4), tread_mm: @tolerance(1, 4) },
    axle: Matching { diameter_mm: @tolerance(2, 6), tread_mm: @tolerance(2, 5) },
  }
}

// Without some buses that are well kept, a long one would hardly ever be on the road.
fn Source.has_flaw(edit self, chance: F64) -> Bool {
  @rng.chance(if @is_well_kept { chance / 4.0 } else { chance })
}

fn Source.rating(edit self) -> Kilograms {
  if @has_flaw(0.15) { @rng.between(2999, 3000) } else { 3500 }
}

fn Source.tire(edit self, name: Str) -> Tire {
  tread = if @is_well_kept { @steps(4, 6) } else { @steps(3, 8) }
  diameter = 1000 + if @is_well_kept { @steps(3, 5) } else { @steps(0, 7) }
  var grooves = List<Depth>.filled(@rng.between(1, 4), tread)
  if @has_flaw(0.15) {
    grooves.insert(@rng.below(grooves.size + 1), tread + @steps(1, 3))
  }

  var repairs = List<Repair>()
  while @has_flaw(0.15) {
    repairs.push(if @rng.chance(0.7) { :puncture } else { :section })
  }

  is_retread = @has_flaw(0.1)
  single_rating_kg = @rating()
  Tire {
    ..samples.tire(name, grooves, diameter),
    repairs,
    is_retread,
    single_rating_kg,
    dual_rating_kg: if @has_flaw(0.06) { none } else { min(@rating(), single_rating_kg) },
  }
}

fn Source.axle(edit self, index: Size, wheel_count: Size, prefix: Str = "T") -> Axle {
  var tires = List<Tire?>()
  for wheel in 0..wheel_count {
    tires.push(if @has_flaw(0.04) { none } else { @tire("{prefix}{index}{wheel}") })
  }

  role: Role = if index == 0 { :steer } else { Role.all[@rng.below(3)] }
  range = DiameterRange { min: 1000 + @steps(0, 3), max: 1000 + @steps(4, 7) }
  Axle {
    ..samples.axle(role, tires),
    load_kg: 3000 * wheel_count + @rng.between(-1, 1),
    diameter_mm: if @rng.chance(0.3) { range } else { samples.any_diameter },
  }
}

// Each layout has the number of wheels on each axle.
const rigid: List<List<Size>> = [[2], [4], [2, 2], [2, 4], [4, 2], [2, 2, 2], [2, 4, 2], [2, 2, 4]]
const articulated: List<List<Size>> = [[2, 4, 4], [2, 4, 4], [2, 2, 4, 2]]
const double_articulated: List<List<Size>> = [[2, 4, 4, 2], [2, 4, 4, 4], [2, 4, 2, 4, 2]]

// Makes a bus with 2 to 10 wheels and up to 5 spares, and its fleet's limits.
pub fn bus(seed: Int) -> (Inspection, Limits) {
  var rng = random.new(seed)
  layouts = if rng.chance(0.3) { articulated } else { rigid }
  drawn_bus(rng, layouts, max_spares: 5)
}

// Makes one with 12 or 14 wheels. Each spare about doubles the model's work, so it has at most 2.
pub fn long_bus(seed: Int) -> (Inspection, Limits) {
  drawn_bus(random.new(seed), double_articulated, max_spares: 2)
}

fn drawn_bus(take rng: Rng, layouts: [List<Size>], max_spares: Size) -> (Inspection, Limits) {
  layout = layouts[rng.below(layouts.size)]
  spare_count = rng.below(max_spares + 1)
  step: Millimeters = if rng.chance(0.5) { 1 } else { 0.01 }
  is_well_kept = rng.chance(0.3)

  var source = Source { rng, step, is_well_kept }
  var axles = List<Axle>(), spares = List<Tire>()
  for index, wheel_count in layout { axles.push(source.axle(index, wheel_count)) }
  for index in 0..spare_count { spares.push(source.tire("S{index}")) }
  (Inspection(axles, spares), source.limits())
}

const short: List<List<Size>> = [[2], [2], [4], [2, 2], [2, 2], [2, 4], [2, 2, 2]]

// Makes a depot with 2 to 6 short buses and up to 7 spares, of which some may be alike.
pub fn depot(seed: Int) -> (Depot, Limits) {
  var source = Source { rng: random.new(seed), step: 1, is_well_kept: false }
  var buses = List<Bus>(), spares = List<Tire>()
  for bus in 0..source.rng.between(2, 6) {
    source.is_well_kept = source.rng.chance(0.7)
    var axles = List<Axle>()
    for index, wheel_count in short[source.rng.below(short.size)] {
      axles.push(source.axle(index, wheel_count, "B{bus}-"))
    }

    if source.rng.chance(0.6) { axles[source.rng.below(axles.size)].tires[0] = none }
    buses.push(samples.bus("B{bus}", axles))
  }

  source.is_well_kept = false
  for index in 0..source.rng.below(8) {
    drawn = source.tire("S{index}")
    is_twin = index > 0 and source.rng.chance(0.2)
    spares.push(if is_twin { Tire { ..spares[index - 1], serial: drawn.serial } } else { drawn })
  }

  (Depot(buses, spares), source.limits())
}

// Draws a rack that's too large to try every lineup with, so that a plan has many spares to choose
// from. It suits a bus or a depot with these limits.
pub fn large_rack(seed: Int, limits: Limits) -> List<Tire> {
  step: Millimeters = if limits.uneven_wear_mm < 1 { 0.01 } else { 1 }
  var source = Source { rng: random.new(seed), step, is_well_kept: false }
  var spares = List<Tire>()
  for index in 0..source.rng.between(6, 25) { spares.push(source.tire("S{index}")) }
  spares
}

// The rules that `without` can take out of play.
type Rule =
  | diameter_range
  | punctures
  | sections
  | retreads
  | single_rating
  | dual_rating
  | no_dual_rating
  | second_steering_axle
  | trailing_axle

fn tire_without(rule: Rule, tire: Tire) -> Tire {
  match rule {
    :punctures => Tire { ..tire, repairs: tire.repairs.filter(repair => repair != :puncture) }
    :sections => Tire { ..tire, repairs: tire.repairs.filter(repair => repair != :section) }
    :retreads => Tire { ..tire, is_retread: false }
    :single_rating => Tire { ..tire, single_rating_kg: 3500 }
    :dual_rating => Tire {
      ..tire,
      dual_rating_kg: tire.dual_rating_kg.map(_ => tire.single_rating_kg),
    }
    :no_dual_rating => Tire {
      ..tire,
      dual_rating_kg: tire.dual_rating_kg else tire.single_rating_kg,
    }
    :diameter_range | :second_steering_axle | :trailing_axle => tire
  }
}

fn without(rule: Rule, inspection: Inspection) -> Inspection {
  var axles: List<Axle> = copy inspection.axles
  for index, edit axle in axles {
    axle.tires = axle.tires.map(mounted => mounted.map(tire => tire_without(rule, tire)))
    if rule is :diameter_range { axle.diameter_mm = samples.any_diameter }
    if rule is :second_steering_axle and index > 0 and axle.role is :steer { axle.role = :drive }
    if rule is :trailing_axle and axle.role is :trailing { axle.role = :drive }
  }

  Inspection(axles, inspection.spares.map(tire => tire_without(rule, tire)))
}

// Otherwise the tests that use these buses would pass with a search that ignored that rule.
test "each rule decides the length of a plan for some articulated bus" {
  set_time_limit(120s)
  rule = each(Rule.all)
  expect List.filled_by(1500, seed => seed).any(seed => {
    (inspection, limits) = bus(seed)
    inspection.axles.sum(axle => axle.tires.size) == 10
      and model.fewest_changes(inspection, limits, :passes) is some(length)
      and model.fewest_changes(without(rule, inspection), limits, :passes) != length
  })
}

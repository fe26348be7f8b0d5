import ./fleet { Matching }
import ./model
import ./plans { Plan }
import ./samples { limits, tire }
import ./tires { Millimeters }
import ./varied

// Compares the search with trying every lineup, and returns the number of changes that they need.
fn agreed_length(inspection: Inspection, fleet_limits: Limits, standard: Standard) -> Int? {
  found = fewest_changes(inspection, fleet_limits, standard)
  expect found?.size == model.fewest_changes(inspection, fleet_limits, standard)

  changes = try found
  expect standard.allows(Plan(inspection, fleet_limits, changes).judgment.verdict)
  expect fewest_changes(inspection, fleet_limits, standard, changes.size)?.size == changes.size
  if changes.size > 0 {
    expect fewest_changes(inspection, fleet_limits, standard, changes.size - 1) is none
  }

  changes.size
}

test "the search needs as few changes as trying every lineup does" {
  set_time_limit(120s)
  var lengths_seen = Set<Int?>()
  for seed in 0..1000 {
    for standard in Standard.all {
      _ = lengths_seen.add(agreed_length(model.small_inspection(seed), limits, standard))
    }
  }

  // The generated buses include hopeless ones, sound ones and ones that need long plans.
  expect lengths_seen.has_all(Set<Int?>.of([none, 0, 1, 2, 3, 4, 5, 6]))
}

test "the search agrees with the model on buses of up to 10 wheels, under every rule" {
  set_time_limit(120s)
  var articulated_lengths = Set<Int?>()
  for seed in 0..1500 {
    (inspection, fleet_limits) = varied.bus(seed)
    for standard in Standard.all {
      length = agreed_length(inspection, fleet_limits, standard)
      if inspection.axles.sum(axle => axle.tires.size) == 10 { _ = articulated_lengths.add(length) }
    }
  }

  expect articulated_lengths.has_all(Set<Int?>.of([none, 0, 1, 2, 3, 4, 5, 6, 7]))
}

test "the search agrees with the model under any tolerances" (
  seed: u32,
  pair: Matching,
  axle: Matching,
  standard: Standard,
) {
  _ = agreed_length(model.small_inspection(seed), Limits { ..limits, pair, axle }, standard)
}

test "the largest measurements don't overflow" {
  huge = Millimeters.units(Int.max_value())
  front = samples.axle(:steer, [tire("A", [4], 0.01), tire("B", [30], huge)])
  inspection = Inspection([front], [tire("S", [0, 30], huge), tire("T", [30], huge)])
  expect fewest_changes(inspection, limits, :fit, 2)?.size == 1
}

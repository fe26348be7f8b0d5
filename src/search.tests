import ./fleet { Matching }
import ./model
import ./plans { Plan }
import ./samples { limits, tire }
import ./tires { Millimeters }

test "the search needs as few changes as trying every lineup does" {
  set_time_limit(120s)
  var lengths_seen = Set<Int?>()
  for seed in 0..1000 {
    inspection = model.small_inspection(seed)
    for standard in Standard.all {
      found = fewest_changes(inspection, limits, standard, 8)
      _ = lengths_seen.add(found?.size)
      if found is some(changes) {
        expect standard.allows(Plan(inspection, limits, changes).judgment.verdict)
        expect not model.is_possible(inspection, limits, standard, changes.size - 1)
        expect fewest_changes(inspection, limits, standard, changes.size)?.size == changes.size
      } else {
        expect not model.is_possible(inspection, limits, standard, 8)
      }
    }
  }

  // The generated buses include hopeless ones, sound ones and ones that need long plans.
  expect lengths_seen.has_all(Set<Int?>.of([none, 0, 1, 2, 3, 4, 5, 6]))
}

test "the search agrees with the model under any tolerances" (
  seed: u32,
  pair: Matching,
  axle: Matching,
  standard: Standard,
) {
  inspection = model.small_inspection(seed)
  odd_limits = Limits { ..limits, pair, axle }
  found = fewest_changes(inspection, odd_limits, standard, 8)
  if found is some(changes) {
    expect standard.allows(Plan(inspection, odd_limits, changes).judgment.verdict)
  }

  expect not model.is_possible(inspection, odd_limits, standard, (found?.size else 9) - 1)
}

test "the largest measurements don't overflow" {
  huge = Millimeters.units(Int.max_value())
  front = samples.axle(:steer, [tire("A", [4], 0.01), tire("B", [huge], huge)])
  inspection = Inspection([front], [tire("S", [0, huge], huge), tire("T", [huge], huge)])
  expect fewest_changes(inspection, limits, :fit, 2)?.size == 1
}

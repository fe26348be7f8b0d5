import ./masks
import ./model
import ./samples { axle, limits, tire }
import ./varied

fn whole_bus_sets(
  take rack: Rack,
  axles: Axles,
  fleet_limits: Limits,
  standard: Standard,
) -> Family {
  var need = rack.need_for(axles, List.filled_by(axles.size, at => at), fleet_limits, standard)
  need.join(rack)
  need.buyers()[0]
}

test "the sets are the smallest with which trying every lineup meets the standard" {
  set_time_limit(120s)
  standard = each(Standard.all)
  var sizes_seen = Set<Int>()
  for seed in 0..500 {
    (inspection, fleet_limits) = varied.bus(seed)

    // Every other bus has lost its front tires, so that some need several spares.
    var axles = copy inspection.axles
    if seed % 2 == 1 { axles[0].tires = axles[0].tires.map(_ => none) }

    rack = Rack(inspection.spares, fleet_limits)
    found = masks.sets_of(whole_bus_sets(rack, axles, fleet_limits, standard))
    expect found == model.enough_for(axles, rack.spares, fleet_limits, standard)
    sizes = found.map(set => model.spares_in(set, rack.spares).size)
    expect sizes.all(size => size >= least_spares(axles, fleet_limits, standard))
    sizes_seen.extend(sizes)
  }

  expect sizes_seen.has_all(Set.of([0, 1, 2, 3, 4]))
}

test "a bus takes one spare that matches the tire that it has, or two that match each other" {
  rack = [tire("S0", [6]), tire("S1", [12]), tire("S2", [13]), tire("S3", [20])]
  sets = whole_bus_sets(Rack(rack, limits), [axle(:steer, [none, tire("A", [5])])], limits, :passes)
  expect masks.sets_of(sets) == [masks.mask_of([0]), masks.mask_of([1, 2])]
}

test "a bare bus can take any of 300 spares that are nearly alike" {
  rack = List.filled_by(300, i => tire("S{i}", [9], 1000 + tires.Millimeters.units(i)))
  bare = [axle(:steer, [none, none]), axle(:drive, [none, none, none, none])]
  expect whole_bus_sets(Rack(rack, limits), bare, limits, :passes).nodes.size == 2 + 6 * 295
}

test "a bus with no tires and no rack has no way to pass" {
  expect masks.sets_of(
    whole_bus_sets(Rack([], limits), [axle(:steer, [none, none])], limits, :passes)
  ).is_empty()
}

test "a rack is put in order of the measure that tells its spares apart" {
  (a, b) = (tire("A", [9], 1001), tire("B", [8], 1030))
  expect Rack([b, a], limits).spares == [a, b]
  c = tire("C", [18], 1000)
  expect Rack([c, a], limits).spares == [a, c]
}

test "a tire that could run on another axle doesn't call for a spare" {
  axles = [axle(:steer, [none, tire("A", [3])]), axle(:drive, [tire("B", [2]), tire("C", [1])])]
  expect least_spares(axles, limits, :passes) == 2
  expect least_spares(axles, limits, :fit) == 3
}

test "an axle that's left out lends its tires, and needs no spares" {
  (front, rear) = (axle(:steer, [none, tire("A")]), axle(:drive, [tire("B"), none]))
  own = inspections.mounted_tires([front, rear])
  var rack = Rack([tire("S")], limits)
  axle_sets = rack.axle_sets([front], own, limits, :passes)
  expect masks.sets_of(rack.spare_sets(axle_sets)) == [0]
}

test "each axle of a need is a buyer until it's joined, and then the bus is" {
  axles: Axles = [axle(:steer, [none, tire("A")]), axle(:drive, [tire("B"), none])]
  spares = [tire("S"), tire("T")]
  var rack = Rack(spares, limits), need = rack.need_for(axles, [0, 1], limits, :passes)
  expect need.buyers().size == 2 and need.buyer_count() == 2

  // An axle's sets may have the bus's own tires too.
  items = need.buyers()[0].items().keys().sorted()
  expect items.size == 4 and rack.spares_among(items) == spares

  for _ in 0..2 {
    need.join(rack)
    expect need.buyers().map(buyer => masks.sets_of(buyer)) == [[masks.mask_of([0, 1])]]
    expect need.buyer_count() == 1
  }
}

test "only the axles that are the trouble are found short" {
  axles: Axles = [
    axle(:steer, [none, none]),
    axle(:drive, [none, none]),
    axle(:drive, [none, none]),
  ]
  retreads = List.filled_by(6, n => Tire { ..tire("R{n}"), is_retread: true })
  expect short_axles(axles, [], retreads + [tire("A")], limits, :passes) == [0]
  expect short_axles(axles, [2], retreads + [tire("A")], limits, :passes) == [0, 2]

  // There are two pairs of tires that match, and only one of them can steer.
  stock = retreads[..2] + [tire("A", [20]), tire("B", [20])]
  expect short_axles(axles, [0], stock, limits, :passes) == [0, 1, 2]
}

import ./buses { DiameterRange }
import ./samples { axle, limits, tire }
import ./tires { Diameter }

fn on_steer(tire: Tire) -> List<Fault> { check_tire(tire, axle(:steer, [none, none]), limits) }

fn on_drive(tire: Tire) -> List<Fault> {
  check_tire(tire, axle(:drive, [none, none, none, none]), limits)
}

test "tread is judged at each limit and just below it" {
  expect on_steer(tire("A", [5])) == []
  expect on_steer(tire("A", [4.99])) == [:low_tread(4.99, 5)]
  expect on_steer(tire("A", [3.2])) == [:low_tread(3.2, 5)]
  expect on_steer(tire("A", [3.19])) == [:worn_out(3.19, 3.2)]
}

test "deep grooves don't make up for a shallow one" {
  expect on_steer(tire("A", [15, 3, 15])) == [:worn_out(3, 3.2), :uneven_wear(:center, 12, 2)]
}

test "a tire that's fine on the drive axle can be banned from steering" {
  used = Tire { ..tire("A", [3]), repairs: [:puncture, :section, :puncture], is_retread: true }
  expect on_drive(used) == []
  expect on_steer(used) == [
    :worn_out(3, 3.2),
    :too_many_repairs(:puncture, 2, 1),
    :too_many_repairs(:section, 1, 0),
    :retread_banned,
  ]
}

test "a trailing axle has its own limits" {
  expect check_tire(tire("A", [1.8]), axle(:trailing, [none, none]), limits) == [:worn_out(1.8, 2)]
}

test "a tire in a pair is judged by its dual rating" {
  weak = Tire { ..tire("A"), dual_rating_kg: 2999 }
  expect on_steer(weak) == []
  expect on_drive(weak) == [:overloaded(2999, 3000)]
  expect on_drive(Tire { ..weak, dual_rating_kg: none }) == [:not_rated_for_pairs]
}

test "a tire's share of the load is rounded up" {
  heavy = Axle { ..axle(:steer, [none, none]), load_kg: 7001 }
  expect check_tire(tire("A"), heavy, limits) == [:overloaded(3500, 3501)]
}

test "an axle may take only some diameters" {
  range = DiameterRange { min: 990, max: 1010 }
  narrow = Axle { ..axle(:steer, [none, none]), diameter_mm: range }
  expect check_tire(tire("A", diameter_mm: each(990, 1010)), narrow, limits) == []
  expect check_tire(tire("A", diameter_mm: 989), narrow, limits) == [:wrong_diameter(989, range)]
  expect check_tire(tire("A", diameter_mm: 1011), narrow, limits) == [:wrong_diameter(1011, range)]
}

fn mismatch(among: Neighbors, measure: Measure, gap: Depth, limit: Depth) -> Mismatch {
  Mismatch { among, measure, gap, limit }
}

test "a pair's diameters are judged at each limit and just above it" {
  a = tire("A")
  expect check_pair(a, tire("B", diameter_mm: each(996, 1004)), limits) == []
  expect check_pair(a, tire("B", diameter_mm: 1004.01), limits)
    == [:nearly_mismatched(mismatch(:pair, :diameter, 4.01, 4))]
  expect check_pair(a, tire("B", diameter_mm: each(994, 1006)), limits)
    == [:nearly_mismatched(mismatch(:pair, :diameter, 6, 4))]
  expect check_pair(a, tire("B", diameter_mm: 993.99), limits)
    == [:mismatched(mismatch(:pair, :diameter, 6.01, 6))]
}

test "a pair's treads are compared by their shallowest grooves" {
  expect check_pair(tire("A"), tire("B", [12, 8, 12]), limits)
    == [:mismatched(mismatch(:pair, :tread, 4, 3))]
}

fn drive_axle(diameters: [Diameter]) -> Axle {
  axle(:drive, diameters.map(diameter => some(tire("A", diameter_mm: diameter))))
}

test "the two inner tires aren't a pair, and nor are single tires" {
  expect check_axle(drive_axle([1000, 1000, 1010, 1010]), limits) == []
  expect check_axle(drive_axle([1000, 1010]), limits) == []
  expect check_axle(drive_axle([1000, 1000, 1007, 1000]), limits)
    == [Finding { wheels: [2, 3], fault: :mismatched(mismatch(:pair, :diameter, 7, 6)) }]
}

test "two good pairs can still differ too much for one axle" {
  expect check_axle(drive_axle([1003, 1000, 1011, 1014]), limits)
    == [Finding { wheels: [1, 3], fault: :mismatched(mismatch(:axle, :diameter, 14, 13)) }]
}

test "of tires that differ equally on an axle, the leftmost are named" {
  expect check_axle(drive_axle(each([1000, 1000, 1014, 1014], [1014, 1014, 1000, 1000])), limits)
    == [Finding { wheels: [0, 2], fault: :mismatched(mismatch(:axle, :diameter, 14, 13)) }]
}

test "an empty position doesn't hide the faults of the others" {
  expect check_axle(axle(:drive, [none, tire("A", [1]), tire("B"), none]), limits) == [
    Finding { wheels: [0], fault: :no_tire },
    Finding { wheels: [1], fault: :worn_out(1, 1.6) },
    Finding { wheels: [3], fault: :no_tire },
    Finding { wheels: [1, 2], fault: :mismatched(mismatch(:axle, :tread, 11, 5)) },
  ]
}

test "the worst fault on any axle decides the verdict" {
  good = axle(:steer, [tire("A"), tire("B")])
  low = axle(:steer, [tire("C", [4]), tire("D", [4])])
  expect check_bus([good, drive_axle([1000, 1000])], limits).verdict == :fit
  expect check_bus([low, drive_axle([1000, 1000])], limits).verdict == :watch
  expect check_bus([each(good, low), drive_axle([1000, 1020])], limits).verdict == :off_the_road
}

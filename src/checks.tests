import ./buses { DiameterRange }
import ./samples { axle, limits, tire }

fn on_steer(tire: Tire) -> List<Fault> { check_tire(tire, axle(:steer, [none, none]), limits) }

fn on_drive(tire: Tire) -> List<Fault> {
  check_tire(tire, axle(:drive, [none, none, none, none]), limits)
}

test "tread is judged at each limit and just below it" {
  expect on_steer(tire("A", [5])) == []
  expect on_steer(tire("A", [4.99])) == [:low_tread(4.99, 5)]
  expect on_steer(tire("A", [3.2])) == [:low_tread(3.2, 5)]
  expect on_steer(tire("A", [3.19])) == [:worn_out(3.19, 3.2)]
}

test "deep grooves don't make up for a shallow one" {
  expect on_steer(tire("A", [15, 3, 15])) == [:worn_out(3, 3.2), :uneven_wear(:center, 12, 2)]
}

test "a tire that's fine on the drive axle can be banned from steering" {
  used = Tire { ..tire("A", [3]), repairs: [:puncture, :section, :puncture], is_retread: true }
  expect on_drive(used) == []
  expect on_steer(used) == [
    :worn_out(3, 3.2),
    :too_many_repairs(:puncture, 2, 1),
    :too_many_repairs(:section, 1, 0),
    :retread_banned,
  ]
}

test "a trailing axle has its own limits" {
  expect check_tire(tire("A", [1.8]), axle(:trailing, [none, none]), limits) == [:worn_out(1.8, 2)]
}

test "a tire in a pair is judged by its dual rating" {
  weak = Tire { ..tire("A"), dual_rating_kg: 2999 }
  expect on_steer(weak) == []
  expect on_drive(weak) == [:overloaded(2999, 3000)]
  expect on_drive(Tire { ..weak, dual_rating_kg: none }) == [:not_rated_for_pairs]
}

test "a tire's share of the load is rounded up" {
  heavy = Axle { ..axle(:steer, [none, none]), load_kg: 7001 }
  expect check_tire(tire("A"), heavy, limits) == [:overloaded(3500, 3501)]
}

test "an axle may take only some diameters" {
  range = DiameterRange { min: 990, max: 1010 }
  narrow = Axle { ..axle(:steer, [none, none]), diameter_mm: range }
  expect check_tire(tire("A", diameter_mm: each(990, 1010)), narrow, limits) == []
  expect check_tire(tire("A", diameter_mm: 989), narrow, limits) == [:wrong_diameter(989, range)]
  expect check_tire(tire("A", diameter_mm: 1011), narrow, limits) == [:wrong_diameter(1011, range)]
}

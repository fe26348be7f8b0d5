import ./samples { axle, limits, serial, tire }

fn retread(name: Str) -> Tire { Tire { ..tire(name), is_retread: true } }

fn put(axle: Size, wheel: Size, tire: Tire) -> Change {
  Change { position: Position { axle, wheel }, tire }
}

// Proposes changes for a bus that has a retread on its steering axle.
fn propose(changes: [Change]) -> Plan {
  axles = [axle(:steer, [retread("A"), tire("B")]), axle(:drive, [tire("C"), tire("D")])]
  Plan(
    Inspection(axles, [tire("S"), tire("LOW", [12, 9]), tire("BIG", [12], 1020)]),
    limits,
    changes,
  )
}

test "a swap or a spare that mends the bus is accepted" {
  swap = propose([put(0, 0, tire("C")), put(1, 0, retread("A"))])
  expect swap.judgment.verdict == :fit
  expect swap.after
    == [axle(:steer, [tire("C"), tire("B")]), axle(:drive, [retread("A"), tire("D")])]
  expect propose([put(0, 0, tire("S"))]).judgment.verdict == :fit
  expect propose([put(0, 0, tire("LOW", [12, 9]))]).judgment.verdict == :watch
}

test "a tire can't be used twice, or moved without another taking its place" {
  expect propose([put(0, 0, tire("S")), put(1, 1, tire("S"))]) fails Refusal.used_twice(serial("S"))
  expect propose([put(0, 0, tire("C"))]) fails Refusal.used_twice(serial("C"))
}

test "a tire can't be made up, or given better measurements" {
  expect propose([put(0, 0, tire("X"))]) fails Refusal.unknown_tire(serial("X"))
  expect propose([put(0, 0, tire("A"))]) fails Refusal.unknown_tire(serial("A"))
}

test "each change needs a position of its own" {
  stray = each(put(0, 2, tire("S")), put(2, 0, tire("S")))
  expect propose([stray]) fails Refusal.no_such_position(stray.position)
  expect propose([put(0, 0, tire("C")), put(0, 0, tire("S"))]) fails Refusal.changed_twice(
    Position { axle: 0, wheel: 0 }
  )
}

test "changes that leave a fault, or cause one elsewhere, are refused" {
  expect propose([]) fails :off_the_road(_)
  expect propose([put(0, 0, tire("C")), put(1, 0, tire("BIG", [12], 1020))]) fails :off_the_road(_)
}

test "changes that leave a position empty are refused" {
  inspection = Inspection([axle(:steer, [none, none])], [tire("S")])
  expect Plan(inspection, limits, [put(0, 0, tire("S"))]) fails :off_the_road(_)
}

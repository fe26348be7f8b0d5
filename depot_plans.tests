import ./buses { Position }
import ./samples { axle, bus, limits, serial, tire }

// RED and BLUE each need a left tire, and GREEN is fit.
fn depot() -> Depot {
  Depot(
    [
      bus("RED", [axle(:steer, [tire("R1", [1]), tire("R2")])]),
      bus("BLUE", [axle(:steer, [none, tire("B2")])]),
      bus("GREEN", [axle(:steer, [tire("G1"), tire("G2")])]),
    ],
    [tire("S1"), tire("S2"), tire("S3")],
  )
}

// Each bus gets the named tire on its left wheel, or no plan.
fn mounting(names: [Text?]) -> DepotPlan {
  changes = names.map(name => {
    own: List<Change> = [Change { position: Position { axle: 0, wheel: 0 }, tire: tire(try name) }]
    some(own)
  })

  DepotPlan(depot(), limits, changes)
}

test "plans that take different spares are accepted" {
  plan = mounting(["S3", "S2", none])
  expect plan.plans.map(own => own?.after[0].tires[0]) == [tire("S3"), tire("S2"), none]
  expect plan.spares_left() == [tire("S1")] and plan.running_count() == 3
}

test "a bus with no plan only counts if it may run as it stands" {
  plan = mounting([none, none, none])
  expect plan.spares_left() == depot().spares and plan.running_count() == 1
}

test "one spare doesn't go to two buses" {
  expect mounting(["S1", "S1", none]) fails Refusal.in_two_plans(serial("S1"))
  expect mounting(["S2", "S1", "S2"]) fails Refusal.in_two_plans(serial("S2"))
}

test "a tire of another bus can't be used, even if it comes off" {
  red = depot().buses[0].name
  expect mounting(["G1", none, each<Text?>(none, "S1")]) fails Refusal.bad_plan(
    red,
    :unknown_tire(serial("G1")),
  )
}

test "each bus has to pass after its own plan" {
  expect DepotPlan(depot(), limits, [none, List<Change>(), none]) fails Refusal.bad_plan(
    _,
    :off_the_road(_),
  )
}

// Checks the advice for a depot against the rules for sharing, by trying every set of spares.
import random
import ./buses { Axle, Axles, DiameterRange }
import ./masks { Mask }
import ./model
import ./samples { axle, bus, tire }
import ./tirefit
import ./varied

// What the rules give a bus by itself: the number of wheels to change, and the verdict afterward.
fn best_outcome(axles: Axles, spares: List<Tire>, limits: Limits) -> (Int, Verdict)? {
  inspection = Inspection(axles, spares)
  to_pass = try model.fewest_changes(inspection, limits, :passes)
  to_be_fit = model.fewest_changes(inspection, limits, :fit)
  if to_be_fit == 0 { return none }
  if to_pass == 0 { return (try to_be_fit, Verdict.fit) }
  (to_pass, if to_be_fit == to_pass { Verdict.fit } else { Verdict.watch })
}

fn spares_in(set: Mask, depot: Depot) -> List<Tire> {
  List
    .filled_by(depot.spares.size, i => i)
    .filter(i => (set & (1 << i)) != 0)
    .map(i => depot.spares[i])
}

// Returns the buses that are off the road and can pass along with the earlier ones of those.
fn rescued(depot: Depot, limits: Limits) -> List<BusIndex> {
  var chosen = List<BusIndex>(), unions: List<Mask> = [0]
  for index, bus in depot.buses {
    enough = List.filled_by(1 << depot.spares.size, set => set).filter(set => {
      model.fewest_changes(Inspection(bus.axles, spares_in(set, depot)), limits, :passes)
        is not none
    })

    together = masks.disjoint_unions(unions, masks.smallest(enough))
    if model.fewest_changes(Inspection(bus.axles, []), limits, :passes) != 0
        and not together.is_empty() {
      chosen.push(index)
      unions = Set.of(together).keys()
    }
  }

  chosen
}

fn mounts(plan: Plan?, tire: Tire) -> Bool {
  plan is some(own) and own.after.any(axle => axle.tires.has(tire))
}

// Returns the kinds of outcome that the depot had.
fn checked_advice(depot: Depot, limits: Limits) -> List<Text> {
  advice = tirefit.advise_depot(depot, limits)
  plans = advice.plan.plans
  indexes = List.filled_by(plans.size, index => index)
  is_off = advice.judgments.map(judgment => judgment.verdict == :off_the_road)
  back_on_the_road = rescued(depot, limits)
  expect indexes.filter(index => is_off[index] and plans[index] is not none) == back_on_the_road
  expect advice.plan.running_count() == is_off.count(off => not off) + back_on_the_road.size
  expect advice.plan.spares_left()
    == depot.spares.filter(spare => not plans.any(plan => mounts(plan, spare)))

  var kinds = List<Text>()
  for index, bus in depot.buses {
    ahead = indexes.filter(other => {
      other != index and (is_off[other] or (not is_off[index] and other < index))
    })

    left = depot.spares.filter(spare => not ahead.any(other => mounts(plans[other], spare)))
    outcome = plans[index].map(plan => (Int(plan.changes.size), plan.judgment.verdict))
    expect outcome == best_outcome(bus.axles, left, limits)

    alone = best_outcome(bus.axles, depot.spares, limits)
    expect advice.short_of_spares.has(bus.name) == (outcome is none and alone is not none)

    kind = if outcome == alone { "as alone" } else if outcome is none { "short" } else { "worse" }
    kinds.push("{advice.judgments[index].verdict.name}: {kind}")
  }

  // Whichever plans are done, every bus that had its own done passes, and no tire is in two places.
  for done in 0..(1 << plans.size) {
    var mounted = List<Tire>()
    for index, bus in depot.buses {
      var axles = copy bus.axles
      if (done & (1 << index)) != 0 and plans[index] is some(plan) {
        for change in plan.changes {
          axles[change.position.axle].tires[change.position.wheel] = change.tire
        }

        expect checks.check_bus(axles, limits).verdict != :off_the_road
      }

      mounted += inspections.mounted_tires(axles)
    }

    expect Set.of(mounted.map(tire => tire.serial)).size == mounted.size
  }

  kinds
}

test "the rack is shared by the rules" {
  set_time_limit(120s)
  first_seed = each(0, 300, 600, 900)
  var kinds = Set<Text>()
  for seed in first_seed..first_seed + 300 {
    (depot, limits) = varied.depot(seed)
    kinds.extend(checked_advice(depot, limits))
  }

  expect kinds.has_all(Set.of([
    "off_the_road: short",
    "off_the_road: worse",
    "watch: short",
    "watch: as alone",
  ]))
}

// `stet test --for` keeps trying new seeds here.
test "the rack is shared by the rules for any seed" (seed: u32) {
  set_time_limit(120s)
  (depot, limits) = varied.depot(seed)
  _ = checked_advice(depot, limits)
}

test "a depot of one bus gets that bus's plan" {
  for seed in 0..300 {
    (inspection, limits) = varied.bus(seed)
    depot = Depot([bus("ONE", inspection.axles)], inspection.spares)
    expect tirefit.advise_depot(depot, limits).plan.plans[0]?.changes
      == tirefit.advise(inspection, limits).plan?.changes
  }
}

// Bus n can take spare n or n + 1, and the last can only take one of those. So in one of the two
// runs, all the earlier buses have to give way.
test "a whole row of buses changes spares for the last one" {
  spares = List.filled_by(9, n => tire("S{n}", [12], tires.Diameter(1000 + 20 * n)))
  diameters = List.filled_by(8, n => 1010 + 20 * n) + [each(990, 1170)]
  buses = List.filled_by(9, n => {
    bus("B{n}", [axle(:steer, [none, tire("T{n}", [12], tires.Diameter(diameters[n]))])])
  })

  expect tirefit.advise_depot(Depot(buses, spares), samples.limits).plan.running_count() == 9
}

// FIRST takes the pair A and B, and has to give it up for LAST, which can only take A.
test "a spare that's freed for one bus lets another end fit" {
  spares: List<Tire> = [
    tire("A", [12], 1000),
    tire("B", [12], 1008),
    tire("C", [12], 1028),
    tire("D", [12], 1100),
    tire("E", [12], 1112),
  ]
  small = Axle {
    ..axle(:steer, [none, tire("L", [12], 990)]),
    diameter_mm: DiameterRange { min: 990, max: 1000 },
  }

  buses = [
    bus("FIRST", [axle(:steer, [none, none])]),
    bus("SECOND", [axle(:steer, [none, tire("S", [12], 1016)])]),
    bus("LAST", [small]),
  ]
  depot = Depot(buses, spares)
  _ = checked_advice(depot, samples.limits)
  expect tirefit.advise_depot(depot, samples.limits).plan.spares_left() == [spares[2]]
}

// Few drawn depots leave a plan to improve, so this starts from spares that are dealt at random.
test "however the rack was shared, each plan ends as the best for what the others leave" {
  set_time_limit(120s)
  for seed in 0..1500 {
    (depot, limits) = varied.depot(seed)
    verdicts = checks.check_depot(depot, limits).map(judgment => judgment.verdict)
    sharing = Sharing { depot, limits, verdicts, rack: Rack(depot.spares, limits) }

    var rng = random.new(seed), plans = Plans()
    hands = depot.spares.group_by(_ => rng.below(depot.buses.size))
    for index, hand in hands {
      if sharing.plan_with(index, hand) is some(plan) { plans[index] = plan }
    }

    planned = plans.keys()
    sharing.improve(edit plans)
    expect plans.keys() == planned
    for index, plan in plans {
      left = depot.spares.filter(spare => {
        plans.all((other, theirs) => other == index or not mounts(theirs, spare))
      })

      expect best_outcome(depot.buses[index].axles, left, limits)
        == (Int(plan.changes.size), plan.judgment.verdict)
    }
  }
}

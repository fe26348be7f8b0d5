// Checks the advice for a depot against the rules for sharing, by trying every set of spares.
import random
import ./buses { Axle, Axles, DiameterRange }
import ./checks
import ./depot_plans { DepotPlan }
import ./faults { Verdict }
import ./inspections { Inspection }
import ./masks { Mask }
import ./model
import ./samples { axle, bus, tire }
import ./tirefit
import ./varied

// What the rules give a bus by itself: the number of wheels to change, and the verdict afterward.
fn best_outcome(
  axles: Axles,
  spares: List<Tire>,
  limits: Limits,
  aim: Standard = :passes,
) -> (Int, Verdict)? {
  inspection = Inspection(axles, spares)
  to_pass = try model.fewest_changes(inspection, limits, :passes)
  to_be_fit = model.fewest_changes(inspection, limits, :fit)
  if to_be_fit == 0 { return none }
  if to_pass == 0 { return (try to_be_fit, Verdict.fit) }
  if aim is :fit and to_be_fit is some(length) { return (length, Verdict.fit) }
  (to_pass, if to_be_fit == to_pass { Verdict.fit } else { Verdict.watch })
}

// Returns the buses that are off the road and can pass along with the earlier ones of those.
fn rescued(depot: Depot, limits: Limits) -> List<BusIndex> {
  var chosen = List<BusIndex>(), unions: List<Mask> = [0]
  for index, bus in depot.buses {
    together =
      masks.disjoint_unions(unions, model.enough_for(bus.axles, depot.spares, limits, :passes))
    if model.fewest_changes(Inspection(bus.axles, []), limits, :passes) != 0
        and not together.is_empty() {
      chosen.push(index)
      unions = Set.of(together).keys()
    }
  }

  chosen
}

// Returns which of the buses end fit. Of all the ways for every one of them to pass, the best has
// the first one fit if any does, then the second, and so on.
fn made_fit(buses: [BusIndex], depot: Depot, limits: Limits) -> List<BusIndex> {
  // Each way is which buses are fit so far, and the spares that are taken.
  var ways = Set<(List<Bool>, Mask)>.of([([], 0)])
  for index in buses {
    var next = Set<(List<Bool>, Mask)>()
    for standard in Standard.all {
      for set in model.enough_for(depot.buses[index].axles, depot.spares, limits, standard) {
        for (are_fit, taken) in ways {
          if (taken & set) == 0 { next.add((are_fit + [standard == :fit], taken | set)) }
        }
      }
    }

    ways = next
  }

  (best, _) = ways.keys().max() else panic("the buses can all pass")
  List.filled_by(buses.size, at => at).filter(at => best[at]).map(at => buses[at])
}

fn mounts(plan: Plan?, tire: Tire) -> Bool {
  plan is some(own) and own.after.any(axle => axle.tires.has(tire))
}

// Returns the kinds of outcome that the depot had.
fn checked_advice(depot: Depot, limits: Limits, aim: Standard = :passes) -> List<Text> {
  advice = tirefit.advise_depot(depot, limits, aim)
  plans = advice.plan.plans
  indexes = List.filled_by(plans.size, index => index)
  is_off = advice.judgments.map(judgment => judgment.verdict == :off_the_road)
  back_on_the_road = rescued(depot, limits)
  expect indexes.filter(index => is_off[index] and plans[index] is not none) == back_on_the_road
  expect advice.plan.running_count() == is_off.count(off => not off) + back_on_the_road.size
  expect advice.plan.spares_left()
    == depot.spares.filter(spare => not plans.any(plan => mounts(plan, spare)))

  for plan in plans.filter_map(planned => planned) {
    expect model.better_spares(plan, advice.plan.spares_left()).is_empty()
  }

  if aim is :fit {
    expect back_on_the_road.filter(index => plans[index]?.judgment.verdict == :fit)
      == made_fit(back_on_the_road, depot, limits)

    // No bus is left on watch while the rack still holds what would make it fit.
    for plan in plans.filter_map(planned => planned) {
      if plan.judgment.verdict is :watch {
        unused = advice.plan.spares_left() + depot.spares.filter(spare => mounts(plan, spare))
        expect model.fewest_changes(Inspection(plan.inspection.axles, unused), limits, :fit) is none
      }
    }
  }

  var kinds = List<Text>()
  for index, bus in depot.buses {
    ahead = indexes.filter(other => {
      other != index and (is_off[other] or (not is_off[index] and other < index))
    })

    left = depot.spares.filter(spare => not ahead.any(other => mounts(plans[other], spare)))
    outcome = plans[index].map(plan => (Int(plan.changes.size), plan.judgment.verdict))
    expect outcome == best_outcome(bus.axles, left, limits, aim)

    alone = best_outcome(bus.axles, depot.spares, limits, aim)
    expect advice.short_of_spares.has(bus.name) == (outcome is none and alone is not none)

    kind = if outcome == alone { "as alone" } else if outcome is none { "short" } else { "worse" }
    kinds.push("{advice.judgments[index].verdict.name}: {kind}")
  }

  // Whichever plans are done, every bus that had its own done passes, and no tire is in two places.
  for done in 0..(1 << plans.size) {
    var mounted = List<Tire>()
    for index, bus in depot.buses {
      var axles = copy bus.axles
      if (done & (1 << index)) != 0 and plans[index] is some(plan) {
        for change in plan.changes {
          axles[change.position.axle].tires[change.position.wheel] = change.tire
        }

        expect checks.check_bus(axles, limits).verdict != :off_the_road
      }

      mounted += inspections.mounted_tires(axles)
    }

    expect Set.of(mounted.map(tire => tire.serial)).size == mounted.size
  }

  kinds
}

test "the rack is shared by the rules" {
  set_time_limit(120s)
  aim = each(Standard.all)
  first_seed = each(0, 300, 600, 900)
  var kinds = Set<Text>()
  for seed in first_seed..first_seed + 300 {
    (depot, limits) = varied.depot(seed)
    kinds.extend(checked_advice(depot, limits, aim))
  }

  expect kinds.has_all(Set.of([
    "off_the_road: short",
    "off_the_road: worse",
    "watch: short",
    "watch: as alone",
  ]))
}

// These racks are so small that a bus's axles are usually joined at once. Here they're joined at
// the first doubt, or hardly ever.
test "the same buses pass and end fit, whenever their axles are joined" {
  set_time_limit(120s)
  tuning = Tuning { max_width: 0.0, patience: each(0, 1000) }
  for seed in 0..600 {
    (depot, limits) = varied.depot(seed)
    verdicts = checks.check_depot(depot, limits).map(judgment => judgment.verdict)
    plans = DepotPlan(depot, limits, propose(depot, limits, :fit, tuning).changes).plans
    passing = List
      .filled_by(plans.size, bus => bus)
      .filter(bus => verdicts[bus] == :off_the_road and plans[bus] is not none)
    back_on_the_road = rescued(depot, limits)
    expect passing == back_on_the_road
    expect back_on_the_road.filter(bus => plans[bus]?.judgment.verdict == :fit)
      == made_fit(back_on_the_road, depot, limits)
  }
}

// `stet test --for` keeps trying new seeds here.
test "the rack is shared by the rules for any seed" (seed: u32) {
  set_time_limit(120s)
  (depot, limits) = varied.depot(seed)
  for aim in Standard.all { _ = checked_advice(depot, limits, aim) }
}

test "a depot of one bus gets that bus's plan" {
  aim = each(Standard.all)
  for seed in 0..300 {
    (inspection, limits) = varied.bus(seed)
    depot = Depot([bus("ONE", inspection.axles)], inspection.spares)
    expect tirefit.advise_depot(depot, limits, aim).plan.plans[0]?.changes
      == tirefit.advise(inspection, limits, aim).plan?.changes
  }
}

// Bus n can take spare n or n + 1, and the last can only take one of those. So in one of the two
// runs, all the earlier buses have to give way.
test "a whole row of buses changes spares for the last one" {
  spares = List.filled_by(9, n => tire("S{n}", [12], tires.Diameter(1000 + 20 * n)))
  diameters = List.filled_by(8, n => 1010 + 20 * n) + [each(990, 1170)]
  buses = List.filled_by(9, n => {
    bus("B{n}", [axle(:steer, [none, tire("T{n}", [12], tires.Diameter(diameters[n]))])])
  })

  expect tirefit.advise_depot(Depot(buses, spares), samples.limits).plan.running_count() == 9
}

// FIRST takes the pair A and B, and has to give it up for LAST, which can only take A.
test "a spare that's freed for one bus lets another end fit" {
  spares: List<Tire> = [
    tire("A", [12], 1000),
    tire("B", [12], 1008),
    tire("C", [12], 1028),
    tire("D", [12], 1100),
    tire("E", [12], 1112),
  ]
  small = Axle {
    ..axle(:steer, [none, tire("L", [12], 990)]),
    diameter_mm: DiameterRange { min: 990, max: 1000 },
  }

  buses = [
    bus("FIRST", [axle(:steer, [none, none])]),
    bus("SECOND", [axle(:steer, [none, tire("S", [12], 1016)])]),
    bus("LAST", [small]),
  ]
  depot = Depot(buses, spares)
  _ = checked_advice(depot, samples.limits)
  expect tirefit.advise_depot(depot, samples.limits).plan.spares_left() == [spares[2]]
}

// Few drawn depots leave a plan to improve, so this starts from spares that are dealt at random.
test "however the rack was shared, each plan ends as the best for what the others leave" {
  set_time_limit(120s)
  for seed in 0..1500 {
    (depot, limits) = varied.depot(seed)
    sharing = Sharing(depot, limits)

    var rng = random.new(seed), plans = Plans()
    hands = depot.spares.group_by(_ => rng.below(depot.buses.size))
    for index, hand in hands {
      if sharing.planner.plan(sharing.demand_of(index), hand) is some(plan) { plans[index] = plan }
    }

    planned = plans.keys()
    sharing.improve(edit plans)
    expect plans.keys() == planned
    for index, plan in plans {
      left = depot.spares.filter(spare => {
        plans.all((other, theirs) => other == index or not mounts(theirs, spare))
      })

      expect best_outcome(depot.buses[index].axles, left, limits)
        == (Int(plan.changes.size), plan.judgment.verdict)
    }
  }
}

// Each bus is one steering axle, which has a tire of this diameter and an empty position. A spare
// within 10 mm of the tire leaves it fit, and one within 13 mm passes. Returns each bus's spares,
// and its verdict afterward.
fn shared_for_fit(mounted: [tires.Diameter], rack: [tires.Diameter]) -> List<Text> {
  buses = List.filled_by(mounted.size, n => {
    bus("B{n}", [axle(:steer, [none, tire("T{n}", [12], mounted[n])])])
  })

  depot = Depot(buses, List.filled_by(rack.size, n => tire("S{n}", [12], rack[n])))
  _ = checked_advice(depot, samples.limits, :fit)
  tirefit.advise_depot(depot, samples.limits, :fit).plan.plans.map(planned => {
    plan = planned else return "no plan"
    serials = plan.changes.map(change => "{change.tire.serial}").sorted()
    "{serials.join(" ")}: {plan.judgment.verdict.name}"
  })
}

test "the earlier of two buses gets the spare that would make either fit" {
  expect shared_for_fit([1000, 1000], [1012, 1000]) == ["S1: fit", "S0: watch"]
}

test "no bus is left off the road so that an earlier one can be fit" {
  expect shared_for_fit([1000, 990], [1012, 1000]) == ["S0: watch", "S1: fit"]
  expect shared_for_fit([1000, 988], [1012, 1000]) == ["S0: watch", "S1: watch"]
}

test "a bus that stays off the road doesn't hold back a spare that would make another fit" {
  expect shared_for_fit([1000, 900], [1012, 1000]) == ["S1: fit", "no plan"]
}

// Only A would make LAST fit. FIRST would be fit with just that too, but can take C and D instead.
test "an earlier bus takes a longer plan that's still fit, so that a later one can be fit too" {
  spares: List<Tire> = [
    tire("A", [12], 995),
    tire("B", [12], 978),
    tire("C", [12], 1100),
    tire("D", [12], 1100),
  ]
  small = Axle {
    ..axle(:steer, [none, tire("L", [12], 990)]),
    diameter_mm: DiameterRange { min: 970, max: 1000 },
  }

  depot = Depot([bus("FIRST", [axle(:steer, [none, tire("F")])]), bus("LAST", [small])], spares)
  _ = checked_advice(depot, samples.limits, :fit)
  expect tirefit.advise_depot(depot, samples.limits, :fit).plan.spares_left() == [spares[1]]
}

// Each bus's last axle only takes the one large spare. The rest of the rack would fill its other
// axles in far too many ways to list.
test "buses that want one tire for a rear axle aren't slowed by the rest of a large rack" {
  var rng = random.new(1), spares: List<Tire> = [tire("LARGE", [12], 1100)]
  for n in 0..200 {
    spares.push(
      tire("S{n}", [tires.Depth(rng.between(6, 15))], tires.Diameter(rng.between(988, 1012)))
    )
  }

  buses = List.filled_by(3, n => {
    large = Axle {
      ..axle(:drive, [none, tire("T{n}", [12], 1100)]),
      diameter_mm: DiameterRange { min: 1090, max: 1110 },
    }

    bus("B{n}", [axle(:steer, List.filled(4, none)), axle(:drive, List.filled(4, none)), large])
  })

  advice = tirefit.advise_depot(Depot(buses, spares), samples.limits, each(Standard.all))
  expect advice.plan.plans.map(plan => plan?.changes.size) == [9, none, none]
}

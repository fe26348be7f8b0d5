import ./depots { Depot }
import ./inspections { Inspection }
import ./model
import ./tirefit
import ./varied

test "no bus's plan mounts a spare while a better one goes unused" {
  set_time_limit(120s)
  aim = each(Standard.all)
  var watch_count = 0
  for seed in 0..4000 {
    (inspection, limits) = varied.bus(seed)
    spares = varied.large_rack(seed, limits)
    plan = tirefit.advise(Inspection(inspection.axles, spares), limits, aim).plan else continue
    unused = spares.filter(spare => not inspections.mounted_tires(plan.after).has(spare))
    expect model.better_spares(plan, unused).is_empty()
    if plan.judgment.verdict is :watch { watch_count += 1 }
  }

  // Only a plan that ends on watch could do better.
  expect watch_count > 200
}

test "no plan in a depot mounts a spare while a better one is left" {
  set_time_limit(120s)
  aim = each(Standard.all)
  var watch_count = 0
  for seed in 0..3000 {
    (depot, limits) = varied.depot(seed)
    advice = tirefit.advise_depot(Depot(depot.buses, varied.large_rack(seed, limits)), limits, aim)
    for plan in advice.plan.plans.filter_map(planned => planned) {
      expect model.better_spares(plan, advice.plan.spares_left()).is_empty()
      if plan.judgment.verdict is :watch { watch_count += 1 }
    }
  }

  expect watch_count > 200
}

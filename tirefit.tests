import ./buses { Axles }
import ./model
import ./samples { axle, limits, tire }
import ./tires { Tire }
import ./varied

// Returns the plan's changes, each as "axle.wheel=serial", and its verdict.
fn outline(axles: Axles, spares: List<Tire>, aim: Standard = :passes) -> Text {
  plan = advise(Inspection(axles, spares), limits, aim).plan else return "no plan"
  changes = plan.changes.map(
    change => "{change.position.axle}.{change.position.wheel}={change.tire.serial}"
  )
  "{changes.join(" ")}: {plan.judgment.verdict.name}"
}

test "a fit bus is left alone" {
  expect outline([axle(:steer, [tire("A", [6]), tire("B", [6])])], [tire("S"), tire("T")])
    == "no plan"
}

test "a tire that can't steer is swapped to the rear" {
  front = axle(:steer, [tire("A", [3]), tire("B", [6])])
  rear = axle(:drive, [tire("C", [4]), tire("D", [4]), tire("E", [4]), tire("F", [5])])
  expect outline([front, rear], []) == "0.0=F 1.3=A: fit"
}

test "a spare that can't steer frees a rear tire that can" {
  front = axle(:steer, [none, tire("B")])
  rear = axle(:drive, [Tire { ..tire("C"), is_retread: true }, tire("D")])
  expect outline([front, rear], [Tire { ..tire("S"), is_retread: true }]) == "0.0=D 1.1=S: fit"
}

test "a good tire comes off too, if no spare matches it" {
  front = axle(:steer, [tire("A", [2]), tire("B", [5])])
  expect outline([front], [tire("S")]) == "no plan"
  expect outline([front], [tire("S"), tire("T")]) is "0.0=S 0.1=T: fit" | "0.0=T 0.1=S: fit"
}

test "one spare doesn't fill two positions" {
  expect outline([axle(:steer, [none, none])], [tire("S")]) == "no plan"
  expect outline([axle(:steer, [none, none])], []) == "no plan"
}

test "mending one axle isn't offered while another fails" {
  front = axle(:steer, [tire("A", [2]), tire("B")])
  expect outline([front, axle(:drive, [tire("C"), tire("D", [1])])], [tire("S")]) == "no plan"
}

test "the better spare is chosen, even if the bus stays on watch" {
  axles = [axle(:steer, [none, tire("B", [6])]), axle(:drive, [tire("C", [2]), tire("D", [2])])]
  expect outline(axles, [tire("S", [4]), tire("T", [6]), tire("U", [4])]) == "0.0=T: watch"
}

test "to be fit, a bus may have every wheel changed" {
  axles = [axle(:steer, [none, tire("A", [4])]), axle(:drive, [tire("B", [2]), tire("C", [2])])]
  spares: List<Tire> = [tire("S", [6]), tire("T", [6]), tire("U"), tire("V")]
  expect outline(axles, spares) is "0.0=S: watch" | "0.0=T: watch"
  expect advise(Inspection(axles, spares), limits, :fit).plan?.changes.size == 4
  expect outline(axles, spares, :fit).ends_with(": fit")
  expect outline(axles, spares[..2], :fit) == outline(axles, spares[..2])
}

// Returns the advice, once it has been compared with trying every lineup, as has the advice that
// aims for fit.
fn best_advice(inspection: Inspection, fleet_limits: Limits) -> Advice {
  Advice { judgment, plan } = advise(inspection, fleet_limits)
  to_pass = model.fewest_changes(inspection, fleet_limits, :passes)
  to_be_fit = model.fewest_changes(inspection, fleet_limits, :fit)
  expect (judgment.verdict == :fit) == (to_be_fit == 0)
  expect (judgment.verdict != :off_the_road) == (to_pass == 0)

  expect plan?.changes.size == match judgment.verdict {
    :fit => none
    :watch => to_be_fit
    :off_the_road => to_pass
  }

  if plan is some(found) {
    expect found.judgment.verdict == if to_be_fit == found.changes.size { :fit } else { :watch }
  }

  aimed = advise(inspection, fleet_limits, :fit)
  if judgment.verdict is :off_the_road and to_be_fit is not none {
    expect aimed.judgment == judgment
    expect aimed.plan?.changes.size == to_be_fit and aimed.plan?.judgment.verdict == :fit
  } else {
    expect aimed == Advice { judgment, plan }
  }

  Advice { judgment, plan }
}

test "a plan is the shortest that improves the verdict, and reaches fit if one as short does" {
  set_time_limit(120s)
  for seed in 1000..2000 { _ = best_advice(model.small_inspection(seed), limits) }
}

test "the advice is the best on buses of up to 10 wheels, under every rule" {
  set_time_limit(120s)
  var outcomes = Set<(Verdict, Verdict?)>(), aimed_from_watch = Set<Verdict?>()
  for seed in 1500..3000 {
    (inspection, fleet_limits) = varied.bus(seed)
    Advice { judgment, plan } = best_advice(inspection, fleet_limits)
    _ = outcomes.add((judgment.verdict, plan?.judgment.verdict))
    if plan?.judgment.verdict == :watch {
      _ = aimed_from_watch.add(advise(inspection, fleet_limits, :fit).plan?.judgment.verdict)
    }
  }

  // Each verdict came without a plan, and with a plan for each better verdict.
  expect outcomes.size == 6

  // Aiming for fit helped some of the buses that were left on watch, and not others.
  expect aimed_from_watch == Set<Verdict?>.of([:fit, :watch])
}

// The model is slow on these, and few of them are on watch. So it judges the first ten buses that
// get each verdict without a plan, and with a plan for each better verdict.
test "the advice is the best on buses of 12 and 14 wheels" {
  set_time_limit(120s)
  var judged = Map<(Verdict, Verdict?), Int>()
  for seed in 0..2000 {
    (inspection, fleet_limits) = varied.long_bus(seed)
    Advice { judgment, plan } = advise(inspection, fleet_limits)
    edit count = judged.get_or_insert((judgment.verdict, plan?.judgment.verdict), 0)
    if count < 10 {
      _ = best_advice(inspection, fleet_limits)
      count += 1
    }
  }

  expect judged.values() == List.filled(6, 10)
}

// `stet test --for` keeps trying new seeds here.
test "the advice is the best for any seed" (seed: u32) {
  (inspection, fleet_limits) = varied.bus(seed)
  _ = best_advice(inspection, fleet_limits)
}

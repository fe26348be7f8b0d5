// Puts the library's answers into words for a mechanic.

pub module

import unicode
import ./buses { Axle, Position }
import ./checks { Judgment }
import ./depots { Depot }
import ./faults { Fault, Mismatch, Verdict }
import ./plans { Change, Plan }
import ./tirefit { Advice, DepotAdvice }
import ./tires { Millimeters, Wear }

// Returns the whole report. `axles` are those that the advice is about.
pub fn advice_text(axles: [Axle], advice: Advice) -> Text {
  judgment_text(axles, advice.judgment) + outlook_text(advice)
}

// Returns what follows the judgment in a report: the plan, or that there's none.
pub fn outlook_text(advice: Advice) -> Text {
  if advice.plan is some(plan) { return "\n{plan_text(plan)}" }
  match advice.judgment.verdict {
    :fit => ""
    :watch => "\nNo plan: the bus may run, but no swaps or spares would make it fit.\n"
    :off_the_road => "\nNo plan: no swaps or spares would get the whole bus to pass.\n"
  }
}

// Returns the whole report for a depot.
pub fn depot_advice_text(advice: DepotAdvice) -> Text {
  depot_judgment_text(advice.plan.depot, advice.judgments) + depot_outlook_text(advice)
}

// Returns each bus's name, verdict and faults. `judgments` has one for each bus.
pub fn depot_judgment_text(depot: Depot, judgments: [Judgment]) -> Text {
  require judgments.size == depot.buses.size

  var text = ""
  for index, bus in depot.buses {
    text.add("Bus {bus.name}: {judgment_text(bus.axles, judgments[index])}")
  }

  text
}

// Returns what follows the judgments in a depot's report: the plans, and then the totals.
pub fn depot_outlook_text(advice: DepotAdvice) -> Text {
  buses = advice.plan.depot.buses
  var text = ""
  for index, bus in buses {
    judgment = advice.judgments[index]
    if judgment.verdict is :fit { continue }
    text.add("\nBus {bus.name}:")
    text.add(
      if advice.short_of_spares.has(bus.name) {
        "\nNo plan: the spares that it needs go to other buses.\n"
      } else {
        outlook_text(Advice { judgment, plan: advice.plan.plans[index] })
      }
    )
  }

  left = advice.plan.spares_left().map(spare => "{spare.serial}")
  text.add("\nBuses that may run afterward: {advice.plan.running_count()} of {buses.size}\n")
  text.add("Spares left: {if left.is_empty() { "none" } else { left.join(", ") }}\n")
  text
}

// Returns the steps, and the judgment of the bus once they're all done.
pub fn plan_text(plan: Plan) -> Text {
  var text = "Plan, for {plan.changes.size.with_noun("wheel", "wheels")}:\n"
  for change in plan.changes {
    if step_text(plan, change) is some(step) { text.add("  {step}\n") }
  }

  "{text}\nAfterward: {judgment_text(plan.after, plan.judgment)}"
}

// Two tires that trade places make one step, so this returns none for the later of their changes.
fn step_text(plan: Plan, change: Change) -> Text? {
  axles = plan.inspection.axles
  at = change.position
  outgoing = axles[at.axle].tires[at.wheel]
  place = position_text(axles, at)
  if outgoing == change.tire { return "At {place}, leave {change.tire.serial} where it is." }

  source = buses.position_of(axles, change.tire)
  if source is some(from) and plan.after[from.axle].tires[from.wheel] == outgoing {
    if (from.axle, from.wheel) < (at.axle, at.wheel) { return none }
    return "Swap {wheel_text(axles, at)} with {wheel_text(axles, from)}."
  }

  incoming = match source {
    some(from) => "{change.tire.serial} from {position_text(axles, from)}"
    none => "spare {change.tire.serial}"
  }

  removed = outgoing else return "At {place}, mount {incoming}."
  fate = match buses.position_of(plan.after, removed) {
    some(to) => "goes to {position_text(axles, to)}"
    none => "leaves the bus"
  }

  "At {place}, mount {incoming}. {removed.serial} {fate}."
}

// Returns the verdict, and then a line for each fault.
pub fn judgment_text(axles: [Axle], judgment: Judgment) -> Text {
  var rows = List<List<Text>>()
  for axle, findings in judgment.findings {
    for finding in findings {
      wheels = finding.wheels.map(wheel => wheel_text(axles, Position { axle, wheel })).join(", ")
      rows.push(["  {verdict_text(finding.fault.verdict())}", wheels, fault_text(finding.fault)])
    }
  }

  "{verdict_text(judgment.verdict).upper_ascii()}\n{unicode.format_table(rows, [])}"
}

table verdict_text(verdict: Verdict) -> Str {
  :fit          => "fit"
  :watch        => "watch"
  :off_the_road => "off the road"
}

// Names a position as in 2LO, which is the second axle's left outer wheel.
fn position_text(axles: [Axle], at: Position) -> Text {
  side = match axles[at.axle].wheels {
    :single => ["L", "R"][at.wheel]
    :dual => ["LO", "LI", "RI", "RO"][at.wheel]
  }

  "{at.axle + 1}{side}"
}

fn wheel_text(axles: [Axle], at: Position) -> Text {
  position = position_text(axles, at)
  if axles[at.axle].tires[at.wheel] is some(tire) { "{position} ({tire.serial})" } else { position }
}

fn fault_text(fault: Fault) -> Text {
  match fault {
    :no_tire => "no tire"
    :worn_out(tread, limit) => "shallowest groove is {mm(tread)} (minimum {mm(limit)})"
    :low_tread(tread, limit) => "shallowest groove is {mm(tread)} (watch below {mm(limit)})"
    :uneven_wear(wear, gap, limit) => {
      "grooves differ by {mm(gap)} (watch above {mm(limit)}): {wear_text(wear)}"
    }
    :too_many_repairs(repair, count, limit) => {
      "{count} {repair.name} {if count == 1 { "repair" } else { "repairs" }} (maximum {limit})"
    }
    :retread_banned => "a retread isn't allowed on this axle"
    :not_rated_for_pairs => "has no dual rating, so it can't run in a pair"
    :overloaded(rating, share) => "rated for {rating} kg, but carries {share} kg"
    :wrong_diameter(diameter, range) => {
      "diameter is {mm(diameter)} (the axle takes {mm(range.min)} to {mm(range.max)})"
    }
    :mismatched(mismatch) => "{mismatch_text(mismatch)} (maximum {mm(mismatch.limit)})"
    :nearly_mismatched(mismatch) => "{mismatch_text(mismatch)} (watch above {mm(mismatch.limit)})"
  }
}

table wear_text(wear: Wear) -> Str {
  :center         => "worn in the center, so check for overinflation"
  :both_shoulders => "worn on both shoulders, so check for underinflation"
  :one_shoulder   => "worn on one shoulder, so check the alignment"
  :irregular      => "worn irregularly, so check the balance and suspension"
}

fn mismatch_text(mismatch: Mismatch) -> Text {
  place = match mismatch.among {
    :pair => "in the pair"
    :axle => "on the axle"
  }

  "{mismatch.measure.name}s {place} differ by {mm(mismatch.gap)}"
}

fn mm(length: Millimeters) -> Text { "{length.text().without_trailing_zeros()} mm" }

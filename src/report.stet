// Puts the library's answers into words for a mechanic.
import unicode
import ./buses { Axle }
import ./checks { Judgment }
import ./faults { Fault, Mismatch, Verdict }
import ./tires { Millimeters, Wear }

// Returns the verdict, and then a line for each fault.
pub fn judgment_text(axles: [Axle], judgment: Judgment) -> Text {
  var rows = List<List<Text>>()
  for index, findings in judgment.findings {
    for finding in findings {
      wheels = finding.wheels.map(wheel => wheel_text(axles, index, wheel)).join(", ")
      rows.push(["  {verdict_text(finding.fault.verdict())}", wheels, fault_text(finding.fault)])
    }
  }

  "{verdict_text(judgment.verdict).upper_ascii()}\n{unicode.format_table(rows, [])}"
}

table verdict_text(verdict: Verdict) -> Str {
  :fit          => "fit"
  :watch        => "watch"
  :off_the_road => "off the road"
}

// Names a position as in 2LO, which is the second axle's left outer wheel.
fn position_text(axles: [Axle], index: Size, wheel: Size) -> Text {
  side = match axles[index].wheels {
    :single => ["L", "R"][wheel]
    :dual => ["LO", "LI", "RI", "RO"][wheel]
  }

  "{index + 1}{side}"
}

fn wheel_text(axles: [Axle], index: Size, wheel: Size) -> Text {
  position = position_text(axles, index, wheel)
  if axles[index].tires[wheel] is some(tire) { "{position} ({tire.serial})" } else { position }
}

fn fault_text(fault: Fault) -> Text {
  match fault {
    :no_tire => "no tire"
    :worn_out(tread, limit) => "shallowest groove is {mm(tread)} (minimum {mm(limit)})"
    :low_tread(tread, limit) => "shallowest groove is {mm(tread)} (watch below {mm(limit)})"
    :uneven_wear(wear, gap, limit) => {
      "grooves differ by {mm(gap)} (watch above {mm(limit)}): {wear_text(wear)}"
    }
    :too_many_repairs(repair, count, limit) => {
      "{count} {repair.name} {if count == 1 { "repair" } else { "repairs" }} (maximum {limit})"
    }
    :retread_banned => "a retread isn't allowed on this axle"
    :not_rated_for_pairs => "has no dual rating, so it can't run in a pair"
    :overloaded(rating, share) => "rated for {rating} kg, but carries {share} kg"
    :wrong_diameter(diameter, range) => {
      "diameter is {mm(diameter)} (the axle takes {mm(range.min)} to {mm(range.max)})"
    }
    :mismatched(mismatch) => "{mismatch_text(mismatch)} (maximum {mm(mismatch.limit)})"
    :nearly_mismatched(mismatch) => "{mismatch_text(mismatch)} (watch above {mm(mismatch.limit)})"
  }
}

table wear_text(wear: Wear) -> Str {
  :center         => "worn in the center, so check for overinflation"
  :both_shoulders => "worn on both shoulders, so check for underinflation"
  :one_shoulder   => "worn on one shoulder, so check the alignment"
  :irregular      => "worn irregularly, so check the balance and suspension"
}

fn mismatch_text(mismatch: Mismatch) -> Text {
  place = match mismatch.among {
    :pair => "in the pair"
    :axle => "on the axle"
  }

  "{mismatch.measure.name}s {place} differ by {mm(mismatch.gap)}"
}

fn mm(length: Millimeters) -> Text { "{length.text().without_trailing_zeros()} mm" }

// A plan is a list of changes that has been checked. Only `Plan.new` makes one, so whatever
// proposes the changes doesn't have to be trusted.

pub module

import ./buses { Axle, Axles, Position }
import ./checks { Judgment }
import ./diagnosis
import ./fleet { Limits }
import ./inspections { Inspection }
import ./standards
import ./tires { Serial, Tire }

// Puts a tire on a position. The one that was there comes off, and another change may use it.
pub data Change { position: Position, tire: Tire }

pub type Plan {
  pub readonly inspection: Inspection,
  pub readonly limits: Limits,
  pub readonly changes: List<Change>,
  pub readonly after: Axles,
  pub readonly judgment: Judgment,  // of the bus afterward
}
  // Making the changes, in any order, gives the bus that was judged.
  claim @changes.all_distinct(change => change.position)
  claim is_outcome(@after, @inspection.axles, @changes)

  // Only tires that are on the bus or among the spares are used, with their real measurements.
  claim every change in @changes { @inspection.has(change.tire) }

  // Every wheel position is filled, and no serial number is used twice.
  claim every axle in @after { not axle.tires.has(none) }
  claim inspections.mounted_tires(@after).all_distinct(tire => tire.serial)

  // The whole bus passes afterward, and it's only called fit if it is.
  claim standards.bus_meets(@after, @limits, :passes)
  claim @judgment.verdict != :off_the_road
  claim (@judgment.verdict == :fit) == standards.bus_meets(@after, @limits, :fit)

  // No tire of the wrong size is mounted, or left on. The ranges in `after` are the inspection's.
  claim standards.sizes_are_approved(@after)

  // What's left to watch afterward is all listed.
  claim diagnosis.is_bus_diagnosis(@judgment.findings, @after, @limits)

pub type Refusal =
  | no_such_position(Position)
  | changed_twice(Position)
  | unknown_tire(Serial)
  | used_twice(Serial)
  | off_the_road(Judgment)

// Checks changes that a search or a mechanic proposes.
pub fn Plan.new(inspection: Inspection, limits: Limits, changes: [Change]) -> Plan fails Refusal {
  claim if succeeds {
    result.inspection == inspection and result.limits == limits and result.changes == changes
  }

  // Changes are never refused if the bus that they give has all that's claimed of a Plan.
  claim every outcome: Axles {
    if changes.all_distinct(change => change.position)
        and is_outcome(outcome, inspection.axles, changes)
        and (every change in changes { inspection.has(change.tire) })
        and inspections.mounted_tires(outcome).all_distinct(tire => tire.serial)
        and standards.bus_meets(outcome, limits, :passes) {
      succeeds
    }
  }

  // The reason that's given for a refusal is true of these changes.
  claim if fails Refusal(reason) { is_reason(reason, inspection, limits, changes) }

  for change in changes {
    if not inspection.has(change.tire) { fail Refusal.unknown_tire(change.tire.serial) }
  }

  after = apply(inspection.axles, changes)
  if inspections.repeated_serial(inspections.mounted_tires(after)) is some(serial) {
    fail Refusal.used_twice(serial)
  }

  judgment = checks.check_bus(after, limits)
  if judgment.verdict is :off_the_road { fail Refusal.off_the_road(judgment) }
  Plan { inspection, limits, changes: copy changes, after, judgment }
}

spec fn is_reason(
  reason: Refusal,
  inspection: Inspection,
  limits: Limits,
  changes: [Change],
) -> Bool {
  axles = inspection.axles
  match reason {
    :no_such_position(at) => {
      (any change in changes { change.position == at })
        and (at.axle >= axles.size or at.wheel >= axles[at.axle].tires.size)
    }
    :changed_twice(at) => any i in 0..changes.size {
      any j in 0..i { changes[i].position == at and changes[j].position == at }
    }
    :unknown_tire(serial) => any change in changes {
      change.tire.serial == serial and not inspection.has(change.tire)
    }
    :used_twice(serial) => any after: Axles {
      is_outcome(after, axles, changes)
        and inspections.is_repeated(serial, inspections.mounted_tires(after))
    }
    :off_the_road(judgment) => any after: Axles {
      is_outcome(after, axles, changes)
        and not standards.bus_meets(after, limits, :passes)
        and diagnosis.is_bus_diagnosis(judgment.findings, after, limits)
    }
  }
}

// `after` has the same axles as `before`, and the same tires but for the changes.
spec fn is_outcome(after: [Axle], before: [Axle], changes: [Change]) -> Bool {
  after.size == before.size
    and (every change in changes {
      at = change.position
      at.axle < after.size
        and at.wheel < after[at.axle].tires.size
        and after[at.axle].tires[at.wheel] == change.tire
    })
    and every axle in 0..after.size {
      after[axle].role == before[axle].role
        and after[axle].wheels == before[axle].wheels
        and after[axle].load_kg == before[axle].load_kg
        and after[axle].diameter_mm == before[axle].diameter_mm
        and every wheel in 0..after[axle].tires.size {
          after[axle].tires[wheel] == before[axle].tires[wheel] or any change in changes {
            change.position.axle == axle and change.position.wheel == wheel
          }
        }
    }
}

fn apply(axles: Axles, changes: [Change]) -> Axles {
  claim if succeeds {
    changes.all_distinct(change => change.position) and is_outcome(result, axles, changes)
  }

  // No other bus is an outcome of these changes.
  claim every outcome: Axles {
    if changes.all_distinct(change => change.position) and is_outcome(outcome, axles, changes) {
      succeeds and result == outcome
    }
  }

  var after: List<Axle> = copy axles
  for index, change in changes {
    at = change.position
    if at.axle >= after.size or at.wheel >= after[at.axle].tires.size {
      fail Refusal.no_such_position(at)
    }

    if changes[..index].any(earlier => earlier.position == at) { fail Refusal.changed_twice(at) }
    after[at.axle].tires[at.wheel] = change.tire
  }

  after
}

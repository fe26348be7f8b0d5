import ./checks
import ./buses { Axles, DiameterRange }
import ./fleet { Limits }
import ./inspections { Inspection }
import ./model
import ./samples { axle, limits, tire }
import ./tires { Grooves, Tire }
import ./varied

test "a fit bus takes one word" {
  axles = [axle(:steer, [tire("A"), tire("B")])]
  expect judgment_text(axles, checks.check_bus(axles, limits)) == "FIT\n"
}

test "each fault is put into words, with its place" {
  patched = Tire { ..tire("A", [3]), repairs: [:puncture, :puncture, :section], is_retread: true }
  single_only = Tire { ..tire("D", [12, 9, 12], 1005), dual_rating_kg: none }
  weak = Tire { ..tire("E", [12], 1020), dual_rating_kg: 2500 }
  rear = axle(:drive, [tire("C"), single_only, weak, none])
  axles = [
    axle(:steer, [patched, tire("B", [4.5])]),
    Axle { ..rear, diameter_mm: DiameterRange { min: 990, max: 1010 } },
  ]

  expect judgment_text(axles, checks.check_bus(axles, limits)).lines() == [
    "OFF THE ROAD",
    "  off the road  1L (A)            shallowest groove is 3 mm (minimum 3.2 mm)",
    "  off the road  1L (A)            2 puncture repairs (maximum 1)",
    "  off the road  1L (A)            1 section repair (maximum 0)",
    "  off the road  1L (A)            a retread isn't allowed on this axle",
    "  watch         1R (B)            shallowest groove is 4.5 mm (watch below 5 mm)",
    "  off the road  2LI (D)           has no dual rating, so it can't run in a pair",
    "  watch         2LI (D)           grooves differ by 3 mm (watch above 2 mm): "
      + "worn in the center, so check for overinflation",
    "  off the road  2RI (E)           rated for 2500 kg, but carries 3000 kg",
    "  off the road  2RI (E)           diameter is 1020 mm (the axle takes 990 mm to 1010 mm)",
    "  off the road  2RO               no tire",
    "  watch         2LO (C), 2LI (D)  diameters in the pair differ by 5 mm (watch above 4 mm)",
    "  watch         2LO (C), 2LI (D)  treads in the pair differ by 3 mm (watch above 2 mm)",
    "  off the road  2LO (C), 2RI (E)  diameters on the axle differ by 20 mm (maximum 13 mm)",
  ]
}

fn report_on(axles: Axles, spares: List<Tire>) -> Text {
  advice_text(axles, tirefit.advise(Inspection(axles, spares), limits))
}

test "two tires that trade places are one step" {
  front = axle(:steer, [tire("A", [3]), tire("B", [6])])
  rear = axle(:drive, [tire("C", [4]), tire("D", [4]), tire("E", [4]), tire("F", [5])])
  expect report_on([front, rear], [])
    .ends_with("Plan, for 2 wheels:\n  Swap 1L (A) with 2RO (F).\n\nAfterward: FIT\n")
}

test "a plan says what's still to watch afterward" {
  expect report_on([axle(:steer, [tire("A", [6]), none])], [tire("S", [4])]) == """
    OFF THE ROAD
      off the road  1R  no tire

    Plan, for 1 wheel:
      At 1R, mount spare S.

    Afterward: WATCH
      watch  1R (S)  shallowest groove is 4 mm (watch below 5 mm)

    """
}

test "the report says when there's no plan" {
  expect report_on([axle(:steer, [tire("A"), none])], [])
    .ends_with("No plan: no swaps or spares would get the whole bus to pass.\n")
  expect report_on([axle(:steer, [tire("A"), tire("B", [12, 9])])], [])
    .ends_with("No plan: the bus may run, but no swaps or spares would make it fit.\n")
}

// Returns each wheel position, by the name that the README gives it.
fn positions(axles: [Axle]) -> Map<Text, Position> {
  var named = Map<Text, Position>()
  for axle in 0..axles.size {
    sides: List<Text> = if axles[axle].wheels is :single {
      ["L", "R"]
    } else {
      ["LO", "LI", "RI", "RO"]
    }

    for wheel, side in sides { named["{axle + 1}{side}"] = Position { axle, wheel } }
  }

  named
}

// Returns the serial number on each position, by the position's name.
fn serials(axles: [Axle]) -> Map<Text, Text> {
  var mounted = Map<Text, Text>()
  for name, at in positions(axles) {
    if axles[at.axle].tires[at.wheel] is some(tire) { mounted[name] = "{tire.serial}" }
  }

  mounted
}

// What a mechanic has been told to do. A plan says twice where a moved tire goes: where it comes
// off, and where it's mounted.
type Job {
  mounts: Map<Text, Text> = Map(),     // the serial number to mount on each position
  removals: Map<Text, Text?> = Map(),  // where each tire that comes off goes, or none if it leaves
  kinds: Set<Text> = Set(),            // the kinds of sentence that were read
}

fn Job.mount(edit self, kind: Str, serial: Str, to: Str) {
  expect not @mounts.has(to)
  @mounts[to] = serial
  _ = @kinds.add(kind)
}

fn Job.remove(edit self, kind: Str, serial: Str, to: Text?) {
  expect not @removals.has(serial)
  @removals[serial] = to
  _ = @kinds.add(kind)
}

// Reads every word of a step, and expects each tire to be where the step says that it is.
fn Job.read_step(edit self, step: Str, inspection: Inspection) {
  before = serials(inspection.axles)
  (first, second) = step.trim().trim_suffix(".").cut_text(". ")
  var at: Text = ""
  match first.replace(",", "").words().list() {
    ["Swap", a, named_a, "with", b, named_b] => {
      expect named_a == "({before[a]})" and named_b == "({before[b]})" and second is none
      for (from, to) in [(a, b), (b, a)] {
        @mount("swap", before[from], to)
        @remove("swap", before[from], copy to)
      }

      return
    }
    ["At", to, "mount", "spare", serial] => {
      expect inspection.spares.any(spare => "{spare.serial}" == serial)
      @mount("spare", serial, to)
      at = to
    }
    ["At", to, "mount", serial, "from", from] => {
      expect before.get(from) == serial
      @mount("from", serial, to)
      at = to
    }
    else => panic("can't follow {step}")
  }

  fate = (second else "").words().list()
  expect fate.first() == before.get(at)
  match fate {
    [] => _ = @kinds.add("was empty")
    [serial, "goes", "to", to] => @remove("goes to", serial, copy to)
    [serial, "leaves", "the", "bus"] => @remove("leaves", serial, none)
    else => panic("can't follow {step}")
  }
}

// Returns the bus once the job is done.
fn Job.carry_out(self, inspection: Inspection) -> Inspection {
  stock = inspections.mounted_tires(inspection.axles) + inspection.spares
  var axles: List<Axle> = copy inspection.axles
  for name, serial in @mounts {
    at = positions(axles)[name]
    axles[at.axle].tires[at.wheel] = stock.first_where(tire => "{tire.serial}" == serial)
  }

  // A tire that comes off ends up where the mechanic was told that it would.
  after = serials(axles)
  for serial, to in @removals {
    expect after.keys().filter(name => after[name] == serial) == [to].filter_map(name => name)
  }

  Inspection(axles, [])
}

fn verdict_by_model(inspection: Inspection, fleet_limits: Limits) -> Str {
  if model.fewest_changes(inspection, fleet_limits, :fit) == 0 { return "FIT" }
  if model.fewest_changes(inspection, fleet_limits, :passes) == 0 {
    "WATCH"
  } else {
    "OFF THE ROAD"
  }
}

// Does what the report says, and returns the kinds of sentence in its plan.
fn follow_report(inspection: Inspection, fleet_limits: Limits) -> Set<Text> {
  answer = tirefit.advise(inspection, fleet_limits)
  text = advice_text(inspection.axles, answer)
  expect text.lines()[0] == verdict_by_model(inspection, fleet_limits)
  expect text.contains("\nPlan, for ") == (answer.plan is not none)
  plan = answer.plan else return Set()

  [_, steps, afterward] = text.split_text("\n\n").list() else panic("a plan has three parts")
  var job = Job {}
  for step in steps.lines()[1..] { job.read_step(step, inspection) }
  expect steps.lines()[0] == "Plan, for {job.mounts.size.with_noun("wheel", "wheels")}:"

  done = job.carry_out(inspection)
  expect done.axles == plan.after

  verdict = verdict_by_model(done, fleet_limits)
  expect afterward.lines()[0] == "Afterward: {verdict}"
  expect afterward
    == "Afterward: {judgment_text(done.axles, checks.check_bus(done.axles, fleet_limits))}"
  job.kinds.union(Set<Text>.of([verdict]))
}

test "following the printed steps gives the bus that was checked, and the verdict that was promised" {
  set_time_limit(120s)
  var kinds = Set<Text>()
  for seed in 0..300 {
    kinds.add_all(follow_report(model.small_inspection(seed), limits))
  }

  for seed in 0..500 {
    (inspection, fleet_limits) = varied.bus(seed)
    kinds.add_all(follow_report(inspection, fleet_limits))
  }

  expect kinds
    == Set<Text>.of(["swap", "spare", "from", "was empty", "goes to", "leaves", "FIT", "WATCH"])
}

test "a mechanic's own plan may name a tire that's already in place" {
  inspection = Inspection([axle(:steer, [tire("A"), none])], [tire("S")])
  changes = [
    Change { position: Position { axle: 0, wheel: 0 }, tire: tire("A") },
    Change { position: Position { axle: 0, wheel: 1 }, tire: tire("S") },
  ]

  expect plan_text(Plan(inspection, limits, changes))
    == "Plan, for 2 wheels:\n  At 1L, leave A where it is.\n  At 1R, mount spare S.\n\nAfterward: FIT\n"
}

test "each pattern of wear comes with its own cause, and hundredths aren't rounded" {
  (grooves, words): (Grooves, Str) = each(
    ([12, 9.95, 12], "worn in the center, so check for overinflation"),
    ([9.95, 12, 9.95], "worn on both shoulders, so check for underinflation"),
    ([9.95, 12, 12], "worn on one shoulder, so check the alignment"),
    ([9.95, 12, 9.95, 12], "worn irregularly, so check the balance and suspension"),
  )

  expect report_on([axle(:steer, [tire("A", grooves), tire("B", [10])])], []).lines()[1]
    == "  watch  1L (A)  grooves differ by 2.05 mm (watch above 2 mm): {words}"
}

test "every fault gets a line, with its seriousness, its wheels and their serial numbers" {
  for seed in 0..500 {
    (inspection, fleet_limits) = varied.bus(seed)
    named = positions(inspection.axles)
    mounted = serials(inspection.axles)
    judgment = checks.check_bus(inspection.axles, fleet_limits)

    var expected = List<List<Text>>()
    for axle, findings in judgment.findings {
      for finding in findings {
        wheels = named.keys()
          .filter(name => named[name].axle == axle and finding.wheels.has(named[name].wheel))
          .map(name => if mounted.get(name) is some(serial) { "{name} ({serial})" } else { name })
        seriousness = finding.fault.verdict().name.replace("_", " ")
        expected.push([seriousness, wheels.join(", "), fault_text(finding.fault)])
      }
    }

    printed = judgment_text(inspection.axles, judgment).lines()[1..].map(columns)
    expect printed == expected
  }
}

fn columns(line: Str) -> List<Text> {
  line.split_text("  ").filter(cell => not cell.is_empty()).map(cell => copy cell.trim())
}

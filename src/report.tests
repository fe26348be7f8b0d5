import ./checks
import ./buses { Axles, DiameterRange }
import ./inspections { Inspection }
import ./model
import ./samples { axle, limits, tire }
import ./tires { Tire }

test "a fit bus takes one word" {
  axles = [axle(:steer, [tire("A"), tire("B")])]
  expect judgment_text(axles, checks.check_bus(axles, limits)) == "FIT\n"
}

test "each fault is put into words, with its place" {
  patched = Tire { ..tire("A", [3]), repairs: [:puncture, :puncture, :section], is_retread: true }
  single_only = Tire { ..tire("D", [12, 9, 12], 1005), dual_rating_kg: none }
  weak = Tire { ..tire("E", [12], 1020), dual_rating_kg: 2500 }
  rear = axle(:drive, [tire("C"), single_only, weak, none])
  axles = [
    axle(:steer, [patched, tire("B", [4.5])]),
    Axle { ..rear, diameter_mm: DiameterRange { min: 990, max: 1010 } },
  ]

  expect judgment_text(axles, checks.check_bus(axles, limits)).lines() == [
    "OFF THE ROAD",
    "  off the road  1L (A)            shallowest groove is 3 mm (minimum 3.2 mm)",
    "  off the road  1L (A)            2 puncture repairs (maximum 1)",
    "  off the road  1L (A)            1 section repair (maximum 0)",
    "  off the road  1L (A)            a retread isn't allowed on this axle",
    "  watch         1R (B)            shallowest groove is 4.5 mm (watch below 5 mm)",
    "  off the road  2LI (D)           has no dual rating, so it can't run in a pair",
    "  watch         2LI (D)           grooves differ by 3 mm (watch above 2 mm): "
      + "worn in the center, so check for overinflation",
    "  off the road  2RI (E)           rated for 2500 kg, but carries 3000 kg",
    "  off the road  2RI (E)           diameter is 1020 mm (the axle takes 990 mm to 1010 mm)",
    "  off the road  2RO               no tire",
    "  watch         2LO (C), 2LI (D)  diameters in the pair differ by 5 mm (watch above 4 mm)",
    "  watch         2LO (C), 2LI (D)  treads in the pair differ by 3 mm (watch above 2 mm)",
    "  off the road  2LO (C), 2RI (E)  diameters on the axle differ by 20 mm (maximum 13 mm)",
  ]
}

fn report_on(axles: Axles, spares: List<Tire>) -> Text {
  advice_text(axles, advice.advise(Inspection(axles, spares), limits))
}

test "two tires that trade places are one step" {
  front = axle(:steer, [tire("A", [3]), tire("B", [6])])
  rear = axle(:drive, [tire("C", [4]), tire("D", [4]), tire("E", [4]), tire("F", [5])])
  expect report_on([front, rear], [])
    .ends_with("Plan, for 2 wheels:\n  Swap 1L (A) with 2RO (F).\n\nAfterward: FIT\n")
}

test "a plan says what's still to watch afterward" {
  expect report_on([axle(:steer, [tire("A", [6]), none])], [tire("S", [4])]) == """
    OFF THE ROAD
      off the road  1R  no tire

    Plan, for 1 wheel:
      At 1R, mount spare S.

    Afterward: WATCH
      watch  1R (S)  shallowest groove is 4 mm (watch below 5 mm)

    """
}

test "the report says when there's no plan" {
  expect report_on([axle(:steer, [tire("A"), none])], [])
    .ends_with("No plan: no swaps or spares would get the whole bus to pass.\n")
  expect report_on([axle(:steer, [tire("A"), tire("B", [12, 9])])], [])
    .ends_with("No plan: the bus may run, but no swaps or spares would make it fit.\n")
}

// Returns the serial number on each position, by the position's name.
fn serials(axles: [Axle]) -> Map<Text, Text> {
  var mounted = Map<Text, Text>()
  for index, axle in axles {
    sides: List<Text> = if axle.tires.size == 2 { ["L", "R"] } else { ["LO", "LI", "RI", "RO"] }
    for wheel, tire in axle.tires {
      if tire is some(found) { mounted["{index + 1}{sides[wheel]}"] = "{found.serial}" }
    }
  }

  mounted
}

test "following the printed steps gives the bus that was checked" {
  for seed in 0..300 {
    inspection = model.small_inspection(seed)
    plan = advice.advise(inspection, limits).plan else continue
    before = serials(inspection.axles)
    var mounted = copy before
    for line in plan_text(plan).lines() {
      match line.replace(",", "").replace(".", "").words().list() {
        ["Swap", a, _, "with", b, _] => {
          mounted[a] = before.get(b) else panic("a swap needs two tires")
          mounted[b] = before.get(a) else panic("a swap needs two tires")
        }
        ["At", to, "mount", "spare", serial, ..] => {
          expect inspection.spares.any(spare => "{spare.serial}" == serial)
          mounted[to] = serial
        }
        ["At", to, "mount", serial, "from", from, ..] => {
          expect before.get(from) == serial
          mounted[to] = serial
        }
        else => {}
      }
    }

    expect mounted == serials(plan.after)
  }
}

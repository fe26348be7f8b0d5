// These tests run the real main on a simulated machine.
import server/scenarios { CommandResult, run_command }

const limits_file: Str = embed "../../examples/limits.json"
const bus_file: Str = embed "../../examples/bus.json"

fn with_tool(scene: fn()) {
  scenarios.run(main, autostart: false, files: [("limits", limits_file), ("bus", bus_file)], scene)
}

fn judge(bus: Str) -> CommandResult { run_command("--limits limits -", input: bus) }

// The example bus with its faults mended, and B204's grooves as given.
fn mended_bus(grooves: Str) -> Text {
  bus_file.replace(`["section"]`, "[]").replace("985", "995").replace("1.5, 3, 4.5, 5", grooves)
}

test "a bus that's off the road exits with 1" with scenarios {
  with_tool(() => {
    result = run_command("--limits limits bus")
    expect result.exit_code == 1 and result.stderr == ""
    expect result.stdout.starts_with("OFF THE ROAD\n  off the road  1L (A101) ")
    expect result.stdout.ends_with("""
      Plan, for 3 wheels:
        At 1L, mount B202 from 2LI. A101 goes to 2RO.
        At 2LI, mount spare S301. B202 goes to 1L.
        At 2RO, mount A101 from 1L. B204 leaves the bus.

      Afterward: FIT

      """)
  })
}

test "a bus that may run exits with 0" with scenarios {
  with_tool(() => {
    expect judge(mended_bus("8, 8")) == CommandResult { stdout: "FIT\n" }
    on_watch = judge(mended_bus("8, 11"))
    expect on_watch.exit_code == 0 and on_watch.stdout.starts_with("WATCH\n")
  })
}

test "the command prints the library's whole report, once" with scenarios {
  bus = each(bus_file, mended_bus("8, 8"), mended_bus("8, 11"), bus_file.replace("6600", "9000"))
  inspection = inspections.read(bus)
  answer = tirefit.advise(inspection, fleet.read(limits_file))
  with_tool(() => {
    expect judge(bus).stdout == report.advice_text(inspection.axles, answer)
  })
}

fn refusal(message: Str) -> CommandResult {
  CommandResult { exit_code: 2, stderr: "tirefit: {message}\n" }
}

test "wrong input gets no verdict, and exits with 2" with scenarios {
  with_tool(() => {
    expect run_command("--limits limits x") == refusal(`bus: "x": no such file or folder`)
    expect run_command("--limits x bus") == refusal(`limits: "x": no such file or folder`)
    expect judge(bus_file.replace("S301", "b 201"))
      == refusal("bus: serial number B201 appears more than once")
    expect run_command("bus").exit_code == 2
  })
}

test "limits that contradict each other are refused" with scenarios {
  with_tool(() => {
    scenarios.write_file("limits", limits_file.replace("3.2", "5.1"))
    expect judge(bus_file) == refusal(`limits: "steer": watch_tread_mm is below min_tread_mm`)
    scenarios.write_file("limits", limits_file.replace("13", "9"))
    expect judge(bus_file) == refusal(`limits: "axle.diameter_mm": watch is above max`)
  })
}

fn tire(
  serial: Str,
  grooves: Str = "9, 9, 9, 9",
  diameter: Int = 1000,
  single: Int = 3550,
  dual: Int? = 3250,
) -> Text {
  dual_field = if dual is some(rating) { `, "dual_rating_kg": ` + "{rating}" } else { "" }
  """
    \{"serial": "{serial}", "grooves_mm": [{grooves}], "diameter_mm": {diameter}, "repairs": [],
      "is_retread": {serial.starts_with("B")}, "single_rating_kg": {single}{dual_field}}
    """
}

const usual_range = `"diameter_mm": {"min": 970, "max": 1020},`

// The JSON for each part of a bus, which is fit unless a test changes one.
data Bus {
  front_range: Text = usual_range,
  rear_range: Text = usual_range,
  front: List<Text> = [tire("A1"), tire("A2")],
  rear: List<Text> = [tire("B1"), tire("B2"), tire("B3"), tire("B4")],
  spares: List<Text> = [],
}

fn Bus.judged(self) -> CommandResult {
  judge("""
    \{"axles": [
      \{"role": "steer", "wheels": "single", "load_kg": 6600, {@front_range}
        "tires": [{@front.join(", ")}]},
      \{"role": "drive", "wheels": "dual", "load_kg": 12000, {@rear_range}
        "tires": [{@rear.join(", ")}]}
    ], "spares": [{@spares.join(", ")}]}
    """)
}

const fit = CommandResult { stdout: "FIT\n" }

fn worn_bus_with_small_spares() -> Bus {
  Bus {
    front: [tire("A1", "3, 3, 3, 3"), tire("A2", "3, 3, 3, 3")],
    spares: [tire("S1", diameter: 760), tire("S2", diameter: 760)],
  }
}

test "a bus is refused unless every axle gives its diameters" with scenarios {
  no_range = each("", `"diameter_mm": null,`)
  needed = "needs the min and max diameter of the tires that the axle takes"
  with_tool(() => {
    expect Bus {}.judged() == fit
    worn = Bus { ..worn_bus_with_small_spares(), front_range: no_range, rear_range: no_range }
    expect worn.judged() == refusal(`bus: "axles[0].diameter_mm": ` + needed)
    sound = Bus { rear_range: no_range }
    expect sound.judged() == refusal(`bus: "axles[1].diameter_mm": ` + needed)
  })
}

test "a plan only mounts spares of a size that the axle takes" with scenarios {
  faults = """
    OFF THE ROAD
      off the road  1L (A1)  shallowest groove is 3 mm (minimum 3.2 mm)
      off the road  1R (A2)  shallowest groove is 3 mm (minimum 3.2 mm)

    """

  with_tool(() => {
    var bus = worn_bus_with_small_spares()
    expect bus.judged() == CommandResult {
      exit_code: 1,
      stdout: "{faults}\nNo plan: no swaps or spares would get the whole bus to pass.\n",
    }

    bus.spares += [tire("S3", diameter: 970), tire("S4", diameter: 970)]
    expect bus.judged() == CommandResult {
      exit_code: 1,
      stdout: """
        {faults}
        Plan, for 2 wheels:
          At 1L, mount spare S4. A1 leaves the bus.
          At 1R, mount spare S3. A2 leaves the bus.

        Afterward: FIT

        """,
    }
  })
}

fn judged_with_b1(dual: Int) -> CommandResult {
  var bus = Bus {}
  bus.rear[0] = tire("B1", dual: dual)
  bus.judged()
}

test "a dual rating can't be above the single one" with scenarios {
  with_tool(() => {
    expect judged_with_b1(each(28_000, 3551))
      == refusal(`bus: "axles[1].tires[0]": dual_rating_kg must be at most single_rating_kg`)
    expect judged_with_b1(3550) == fit

    overloaded = judged_with_b1(2800)
    expect overloaded.exit_code == 1
      and overloaded.stdout.starts_with(
        "OFF THE ROAD\n  off the road  2LO (B1)  rated for 2800 kg, but carries 3000 kg\n"
      )
  })
}

test "a single rating can't be above 10,000 kg" with scenarios {
  dual: Int? = each(2500, none)
  with_tool(() => {
    expect Bus {
      front: [tire("A1", single: each(28_000, 10_001), dual: dual), tire("A2")],
    }.judged() == refusal(`bus: "axles[0].tires[0].single_rating_kg": must be at most 10000`)

    expect Bus { front: [tire("A1", single: 10_000, dual: dual), tire("A2")] }.judged() == fit
  })
}

test "a groove can't be deeper than 30 mm" with scenarios {
  too_deep = "needs every groove to be at most 30 mm"
  with_tool(() => {
    expect Bus { front: [tire("A1", "31, 31, 31, 31"), tire("A2", "31, 31, 31, 31")] }.judged()
      == refusal(`bus: "axles[0].tires[0].grooves_mm": ` + too_deep)
    expect Bus { front: [tire("A1", "30, 30, 30, 30"), tire("A2", "30, 30, 30, 30")] }.judged()
      == fit

    // The bus is refused even though it doesn't need the spare.
    expect Bus { spares: [tire("S1", "9, 9, 30.01, 9")] }.judged()
      == refusal(`bus: "spares[0].grooves_mm": ` + too_deep)
  })
}

test "the bounds don't apply to diameters, loads or the fleet's limits" with scenarios {
  with_tool(() => {
    expect Bus { spares: [tire("S1", diameter: 100_000)] }.judged() == fit
    heavy = judge(bus_file.replace("12000", "120000"))
    expect heavy.exit_code == 1 and heavy.stdout.contains("rated for 3250 kg, but carries 30000 kg")

    for length in [`"watch_tread_mm": 5`, `"uneven_wear_mm": 2`, `"max": 3`, `"max": 13`] {
      scenarios.write_file("limits", limits_file.replace(length, length + "00"))
      result = Bus {}.judged()
      expect result.exit_code == 0 and result.stderr == ""
    }
  })
}

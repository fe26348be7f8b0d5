// These tests run the real main on a simulated machine. They're grouped by subject, after the
// helpers that run it. entries.tests makes its input, and expected.tests its output.
import json
import server/scenarios { CommandResult, run_command }
import ./entries {
  Bus, Tire, blue, bus_file, depot_file, green, green_on_watch, half_worn, poor, red, retread,
  small_spares, tire, uneven, worn_in_front,
}
import ./expected {
  cannot_be_fit, cannot_pass, fit, goes_without, half_worn_fault, mount, one_half_worn, plan,
  refusal, report_without_2lo, section, totals, two_half_worn, uneven_fault,
}

const example_limits: Str = embed "../../examples/limits.json"
const example_bus: Str = embed "../../examples/bus.json"

// The example bus with its faults mended, and B204's grooves as given.
fn mended_bus(grooves: Str) -> Text {
  example_bus.replace(`["section"]`, "[]").replace("985", "995").replace("1.5, 3, 4.5, 5", grooves)
}

fn without_2lo(spares: List<Tire>) -> Text { bus_file(red.at("2LO", none), spares) }

fn with_tool(scene: fn()) {
  scenarios.run(
    main,
    autostart: false,
    files: [("limits", example_limits), ("bus", example_bus)],
    scene,
  )
}

fn judge(bus: Str, options: Str = "") -> CommandResult {
  run_command("--limits limits - {options}", input: bus)
}

fn judge_depot(depot: Str, options: Str = "") -> CommandResult {
  run_command("--limits limits --depot - {options}", input: depot)
}

// Returns the report from its first plan on.
fn outlook(buses: List<Bus>, spares: List<Tire>, exit_code: u8 = 1, options: Str = "") -> Text {
  result = judge_depot(depot_file(buses, spares), options)
  expect result.exit_code == exit_code and result.stderr == ""
  result.stdout.cut_text("\n\n").1 else panic("a report ends with its totals")
}

// The half-worn spares are alike, so this calls each of them S.
fn outlook_with_half_worn(buses: List<Bus>, spare_count: Size, options: Str) -> Text {
  var text = outlook(buses, half_worn(spare_count), options: options)
  for n in reverse 1..=spare_count { text = text.replace("S{n}", "S") }
  text
}

// ---- The report and the exit code ----

test "a bus that's off the road exits with 1" with scenarios {
  with_tool(() => {
    result = run_command("--limits limits bus")
    expect result.exit_code == 1 and result.stderr == ""
    expect result.stdout.starts_with("OFF THE ROAD\n  off the road  1L (A101) ")
    expect result.stdout.ends_with("""
      Plan, for 3 wheels:
        At 1L, mount B202 from 2LI. A101 goes to 2RO.
        At 2LI, mount spare S301. B202 goes to 1L.
        At 2RO, mount A101 from 1L. B204 leaves the bus.

      Afterward: FIT

      """)
  })
}

test "a bus that may run exits with 0" with scenarios {
  with_tool(() => {
    expect judge(mended_bus("8, 8")) == CommandResult { stdout: "FIT\n" }
    on_watch = judge(mended_bus("8, 11"))
    expect on_watch.exit_code == 0 and on_watch.stdout.starts_with("WATCH\n")
  })
}

test "the command prints the library's whole report, once" with scenarios {
  bus = each(
    example_bus,
    mended_bus("8, 8"),
    mended_bus("8, 11"),
    example_bus.replace("6600", "9000"),
  )
  inspection = inspections.read(bus)
  answer = tirefit.advise(inspection, fleet.read(example_limits))
  with_tool(() => {
    expect judge(bus).stdout == report.advice_text(inspection.axles, answer)
  })
}

test "a depot's report has the verdicts, the plans and the totals" with scenarios {
  buses: List<Bus> = [red.at("1L", none), blue, green.at("1L", none)]
  file = depot_file(buses, [tire("S1"), tire("S2", diameter: 760)])
  stdout = """
    Bus RED: OFF THE ROAD
      off the road  1L  no tire
    Bus BLUE: FIT
    Bus GREEN: OFF THE ROAD
      off the road  1L  no tire

    Bus RED:
    Plan, for 1 wheel:
      At 1L, mount spare S1.

    Afterward: FIT

    Bus GREEN:
    No plan: the spares that it needs go to other buses.

    Buses that may run afterward: 2 of 3
    Spares left: S2

    """

  answer = tirefit.advise_depot(depots.read(file), fleet.read(example_limits))
  expect report.depot_advice_text(answer) == stdout
  with_tool(() => {
    scenarios.write_file("depot", file)
    expect run_command("--limits limits --depot depot") == CommandResult { exit_code: 1, stdout }
    expect judge_depot("\{\"buses\": [{json.encode(entries.bus("blue", "B"))}]}")
      == CommandResult { stdout: "Bus BLUE: FIT\n\n" + totals("1 of 1", "none") }
    expect outlook([blue], [tire("S2", 12), tire("s 1")], 0) == totals("1 of 1", "S2, S1")
  })
}

// ---- Options ----

test "the command needs a bus or a depot, and not both" with scenarios {
  with_tool(() => {
    scenarios.write_file("depot", depot_file([red]))
    result = run_command(each("--limits limits", "--limits limits --depot depot bus"))
    expect result.exit_code == 2 and result.stdout == ""
    expect result.stderr.contains("give either BUS or --depot, and not both")
  })
}

test "a second depot or a second set of limits is refused, and not read in place of the first"
    with scenarios {
  (option, arguments) = each(
    ("--depot", "--limits limits --depot a --depot b"),
    ("--depot", "--limits limits --depot=a --depot=b"),
    ("--depot", "--limits limits --depot b --depot b"),
    ("--depot", "--depot - --limits limits --fit --depot=b"),
    ("--limits", "--limits limits --limits lax bus"),
    ("--limits", "--limits=limits bus --limits=limits"),
    ("--limits", "--limits limits --limits lax --depot b"),
  )
  with_tool(() => {
    scenarios.write_file("a", depot_file([red.at("1L", none)]))
    scenarios.write_file("b", depot_file([blue]))
    scenarios.write_file("lax", example_limits.replace("3.2", "0"))
    expect run_command("--limits limits --depot b").exit_code == 0

    result = run_command(arguments)
    expect result.exit_code == 2 and result.stdout == ""
    expect result.stderr.lines() is [line] and line.contains(option)
  })
}

test "a second bus is refused" with scenarios {
  with_tool(() => {
    result = run_command("--limits limits bus bus")
    expect result.exit_code == 2 and result.stdout == ""
  })
}

test "--fit may be given twice" with scenarios {
  bus = without_2lo(half_worn(2))
  with_tool(() => {
    expect judge(bus, "--fit --fit") == judge(bus, "--fit")
    expect judge(bus, "--fit --fit") == report_without_2lo(two_half_worn("S2", "S1", "R4"))
  })
}

test "--fit takes no value" with scenarios {
  with_tool(() => {
    result = judge(example_bus, each("--fit=yes", "--fit yes"))
    expect result.exit_code == 2 and result.stdout == ""
  })
}

// ---- Files that are refused ----

test "wrong input gets no verdict, and exits with 2" with scenarios {
  with_tool(() => {
    expect run_command("--limits limits x") == refusal(`bus: "x": no such file or folder`)
    expect run_command("--limits x bus") == refusal(`limits: "x": no such file or folder`)
    expect judge(example_bus.replace("S301", "b 201"))
      == refusal("bus: serial number B201 appears more than once")
    expect run_command("bus").exit_code == 2
  })
}

test "input that isn't JSON is refused, and the limits are read first" with scenarios {
  with_tool(() => {
    expect judge("") == refusal("bus: must be JSON, but is empty")
    expect judge_depot("") == refusal("depot: must be JSON, but is empty")

    scenarios.write_file("limits", "\{")
    expect judge("\{") == refusal("limits: must be JSON, but ends too soon")
    expect judge_depot("\{") == refusal("limits: must be JSON, but ends too soon")
  })
}

test "a bus's file isn't taken for a depot's, or a depot's for a bus's" with scenarios {
  with_tool(() => {
    for (result, start) in [
      (judge_depot(bus_file(red)), "tirefit: depot: "),
      (judge(depot_file([red])), "tirefit: bus: "),
    ] {
      expect result.exit_code == 2 and result.stdout == ""
      expect result.stderr.lines() is [line] and line.starts_with(start)
    }
  })
}

test "limits that contradict each other are refused" with scenarios {
  with_tool(() => {
    scenarios.write_file("limits", example_limits.replace("3.2", "5.1"))
    expect judge(example_bus) == refusal(`limits: "steer": watch_tread_mm is below min_tread_mm`)
    scenarios.write_file("limits", example_limits.replace("13", "9"))
    expect judge(example_bus) == refusal(`limits: "axle.diameter_mm": watch is above max`)
  })
}

test "a bus is refused unless every axle gives its diameters" with scenarios {
  no_range: entries.Range?? = each(none, some(none))
  needed = "needs the min and max diameter of the tires that the axle takes"
  var worn = copy worn_in_front, sound = copy red
  for edit axle in worn.axles { axle.diameter_mm = no_range }
  sound.axles[1].diameter_mm = no_range
  expect bus_file(sound).contains(`"diameter_mm":null`) == (no_range is not none)
  with_tool(() => {
    expect judge(bus_file(red)) == fit
    expect judge(bus_file(worn, small_spares)) == refusal(`bus: "axles[0].diameter_mm": ` + needed)
    expect judge(bus_file(sound)) == refusal(`bus: "axles[1].diameter_mm": ` + needed)
  })
}

test "a dual rating can't be above the single one" with scenarios {
  too_high = Tire { ..retread("R3"), dual_rating_kg: each(28_000, 3551) }
  highest = Tire { ..too_high, dual_rating_kg: 3550 }
  too_low = Tire { ..too_high, dual_rating_kg: 2800 }
  with_tool(() => {
    expect judge(bus_file(red.at("2LO", too_high)))
      == refusal(`bus: "axles[1].tires[0]": dual_rating_kg must be at most single_rating_kg`)
    expect judge(bus_file(red.at("2LO", highest))) == fit

    overloaded = judge(bus_file(red.at("2LO", too_low)))
    expect overloaded.exit_code == 1
      and overloaded.stdout.starts_with(
        "OFF THE ROAD\n  off the road  2LO (R3)  rated for 2800 kg, but carries 3000 kg\n"
      )
  })
}

test "a single rating can't be above 10,000 kg" with scenarios {
  highest = Tire { ..tire("R1"), single_rating_kg: 10_000, dual_rating_kg: each(2500, none) }
  too_high = Tire { ..highest, single_rating_kg: each(28_000, 10_001) }
  with_tool(() => {
    expect judge(bus_file(red.at("1L", too_high)))
      == refusal(`bus: "axles[0].tires[0].single_rating_kg": must be at most 10000`)
    expect judge(bus_file(red.at("1L", highest))) == fit
  })
}

test "a groove can't be deeper than 30 mm" with scenarios {
  too_deep = "needs every groove to be at most 30 mm"
  with_tool(() => {
    expect judge(bus_file(red.at("1L", tire("R1", 31)).at("1R", tire("R2", 31))))
      == refusal(`bus: "axles[0].tires[0].grooves_mm": ` + too_deep)
    expect judge(bus_file(red.at("1L", tire("R1", 30)).at("1R", tire("R2", 30)))) == fit

    // The bus is refused even though it doesn't need the spare.
    expect judge(bus_file(red, [Tire { ..tire("S1"), grooves_mm: [9, 9, 30.01, 9] }]))
      == refusal(`bus: "spares[0].grooves_mm": ` + too_deep)
  })
}

test "the bounds don't apply to diameters, loads or the fleet's limits" with scenarios {
  with_tool(() => {
    expect judge(bus_file(red, [tire("S1", diameter: 100_000)])) == fit
    heavy = judge(example_bus.replace("12000", "120000"))
    expect heavy.exit_code == 1 and heavy.stdout.contains("rated for 3250 kg, but carries 30000 kg")

    for length in [`"watch_tread_mm": 5`, `"uneven_wear_mm": 2`, `"max": 3`, `"max": 13`] {
      scenarios.write_file("limits", example_limits.replace(length, length + "00"))
      result = judge(bus_file(red))
      expect result.exit_code == 0 and result.stderr == ""
    }
  })
}

test "a wrong depot is refused whole, in one line that says where" with scenarios {
  var no_range = copy blue
  no_range.axles[1].diameter_mm = none
  sound = depot_file([red, blue])
  too_deep = Tire { ..tire("S1"), grooves_mm: [9, 31, 9, 9] }
  with_tool(() => {
    for (file, path) in [
      (depot_file([red, blue.at("1L", tire("r 1"))]), "buses[1].axles[0].tires[0]"),
      (depot_file([red, entries.bus("Red", "B")]), "buses[1]"),
      (sound.replace(`"name":"BLUE",`, ""), "buses[1].name"),
      (sound.replace(`"BLUE",`, `"BLUE","spares":[],`), "buses[1]"),
      (depot_file([red, no_range]), "buses[1].axles[1].diameter_mm"),
      (depot_file([red, blue], [too_deep]), "spares[0].grooves_mm"),
      (depot_file([]), "buses"),
    ] {
      result = judge_depot(file)
      expect result.exit_code == 2 and result.stdout == "" and result.stderr.lines().size == 1
      expect result.stderr.starts_with("tirefit: depot: \"{path}\": ")
    }
  })
}

// ---- Planning one bus ----

test "a plan only mounts spares of a size that the axle takes" with scenarios {
  faults = """
    OFF THE ROAD
      off the road  1L (R1)  shallowest groove is 3 mm (minimum 3.2 mm)
      off the road  1R (R2)  shallowest groove is 3 mm (minimum 3.2 mm)

    """

  with_tool(() => {
    expect judge(bus_file(worn_in_front, small_spares))
      == CommandResult { exit_code: 1, stdout: "{faults}\n{cannot_pass}" }

    spares = small_spares + [tire("S3", diameter: 970), tire("S4", diameter: 970)]
    expect judge(bus_file(worn_in_front, spares)) == CommandResult {
      exit_code: 1,
      stdout: "{faults}\n" + plan([mount("1L", "S4", "R1"), mount("1R", "S3", "R2")]),
    }
  })
}

test "a spare that can't run in a pair frees a front tire that can" with scenarios {
  bus = red.at("2LO", none).at("1L", Tire { ..tire("R1"), dual_rating_kg: none })
  spare = Tire { ..tire("S1"), dual_rating_kg: none }
  options = each("", "--fit")
  with_tool(() => {
    expect judge(bus_file(bus, [spare]), options) == report_without_2lo(plan([
      "At 1R, mount spare S1. R2 goes to 2LO.",
      "At 2LO, mount R2 from 1R.",
    ]))
  })
}

test "a bus that stays on watch gets the spare that adds no faults" with scenarios {
  spares = each([retread("S1"), poor], [poor, retread("S1")])
  options = each("", "--fit")
  with_tool(() => {
    expect judge(bus_file(uneven(red), spares), options) == CommandResult {
      exit_code: 1,
      stdout: """
        OFF THE ROAD
          watch         {uneven_fault("R")}
          off the road  2LO      no tire

        {plan([mount("2LO", "S1")], [uneven_fault("R")])}
        """,
    }
  })
}

test "of two spares that are both on watch for their tread, the deeper is mounted" with scenarios {
  (deeper, shallower) = (tire("S1", 4.9), tire("S2", 3.2))
  spares = each([deeper, shallower], [shallower, deeper])
  options = each("", "--fit")
  to_watch: List<Text> = [
    "1L (S1)  shallowest groove is 4.9 mm (watch below 5 mm)",
    "1R (R2)  shallowest groove is 4.5 mm (watch below 5 mm)",
  ]
  with_tool(() => {
    expect judge(bus_file(red.at("1L", none).at("1R", tire("R2", 4.5)), spares), options).stdout
      .ends_with(plan([mount("1L", "S1")], to_watch))
  })
}

test "the deeper spare is mounted on a trailing axle too" with scenarios {
  var bus = copy red
  bus.axles.push(entries.axle("trailing", [retread("R7", 1.5), retread("R8", 3)]))
  (deeper, shallower) = (retread("S2", 2.9), retread("S1", 1.6))
  spares = each([deeper, shallower], [shallower, deeper])
  options = each("", "--fit")
  with_tool(() => {
    expect judge(bus_file(bus, spares), options) == CommandResult {
      exit_code: 1,
      stdout: """
        OFF THE ROAD
          off the road  3L (R7)  shallowest groove is 1.5 mm (minimum 1.6 mm)

        Plan, for 1 wheel:
          At 3L, mount spare S2. R7 leaves the bus.

        Afterward: WATCH
          watch  3L (S2)  shallowest groove is 2.9 mm (watch below 3 mm)

        """,
    }
  })
}

// ---- Planning one bus with --fit ----

test "--fit changes another wheel to leave a bus fit" with scenarios {
  bus = without_2lo(half_worn(2))
  with_tool(() => {
    expect [two_half_worn("S1", "S2", "R4"), two_half_worn("S2", "S1", "R4")]
      .map(either => report_without_2lo(either))
      .has(judge(bus, "--fit"))
    expect ["S1", "S2"].map(spare => report_without_2lo(one_half_worn(spare, "R4"))).has(judge(bus))
  })
}

test "--fit changes no more wheels than it has to" with scenarios {
  with_tool(() => {
    expect judge(without_2lo(half_worn(2) + [tire("S3")]), "--fit")
      == report_without_2lo(plan([mount("2LO", "S3")]))
  })
}

test "--fit moves a bus's own tire to give another a match" with scenarios {
  larger = retread("R6", diameter: 1005)
  bus = bus_file(red.at("2LO", none).at("2RO", larger), [retread("S1", diameter: 1005)])
  with_tool(() => {
    expect judge(bus, "--fit") == CommandResult {
      exit_code: 1,
      stdout: """
        OFF THE ROAD
          off the road  2LO                 no tire
          watch         2RI (R5), 2RO (R6)  diameters in the pair differ by 5 mm (watch above 4 mm)

        Plan, for 2 wheels:
          At 2LO, mount R5 from 2RI.
          At 2RI, mount spare S1. R5 goes to 2LO.

        Afterward: FIT

        """,
    }
  })
}

test "--fit makes no difference if no plan would leave the bus fit" with scenarios {
  options = each("", "--fit")
  with_tool(() => {
    expect judge(without_2lo(half_worn(1)), options)
      == report_without_2lo(one_half_worn("S1", "R4"))
    expect judge(without_2lo([]), options) == report_without_2lo(cannot_pass)
  })
}

test "--fit makes no difference to a bus that may run" with scenarios {
  options = each("", "--fit")
  faults = "WATCH\n  watch  {half_worn_fault("G3", "G4")}\n"
  with_tool(() => {
    expect judge(bus_file(green_on_watch, half_worn(1)), options)
      == CommandResult { stdout: "{faults}\n" + plan([mount("2LI", "S1", "G4")]) }

    expect judge(bus_file(green_on_watch), options)
      == CommandResult { stdout: "{faults}\n{cannot_be_fit}" }

    expect judge(bus_file(blue), options) == fit
  })
}

// ---- Sharing a depot's rack ----

test "a bus that only needs a swap takes nothing from the rack" with scenarios {
  bus = red.at("1L", retread("R1")).at("2RO", tire("R6"))
  options = each("", "--fit")
  with_tool(() => {
    expect judge_depot(depot_file([bus], [tire("S1", diameter: 760)]), options) == CommandResult {
      exit_code: 1,
      stdout: """
        Bus RED: OFF THE ROAD
          off the road  1L (R1)  a retread isn't allowed on this axle

        Bus RED:
        Plan, for 2 wheels:
          Swap 1L (R1) with 2RO (R6).

        Afterward: FIT

        Buses that may run afterward: 1 of 1
        Spares left: S1

        """,
    }
  })
}

test "the first bus comes before two later ones, unless nothing would help it" with scenarios {
  buses: List<Bus> = [red.at("1L", none).at("1R", none), blue.at("1L", none), green.at("1L", none)]
  with_tool(() => {
    both = outlook(buses, [tire("S1"), tire("S2")])
    expect both.starts_with("Bus RED:\nPlan, for 2 wheels:\n")
    expect both.ends_with(
      section("BLUE", goes_without) + section("GREEN", goes_without) + totals("1 of 3", "none")
    )
    expect outlook(buses, [tire("S1")])
      == section("RED", cannot_pass)
        + section("BLUE", plan([mount("1L", "S1")]))
        + section("GREEN", goes_without)
        + totals("1 of 3", "none")
  })
}

test "25 spares that are alike go to the first 12 of 13 buses" with scenarios {
  buses = List.filled_by(13, n => entries.bus("BUS{n}", "T{n}-").at("1L", none).at("1R", none))
  with_tool(() => {
    text = outlook(buses, List.filled_by(25, n => tire("S{n}")))
    for n in 0..12 { expect text.contains("Bus BUS{n}:\nPlan, for 2 wheels:\n") }
    expect text.contains(
      section("BUS12", goes_without) + "Buses that may run afterward: 12 of 13\n"
    )
    expect text.lines().last()?.words().count() == 3
  })
}

test "an earlier bus ends on watch, so that a later one can run" with scenarios {
  red_bus = red.at("2LO", none)
  spares: List<Tire> = [tire("S1"), retread("S2", 6.5)]
  with_tool(() => {
    expect outlook([red_bus, blue.at("1L", none)], spares)
      == section("RED", one_half_worn("S2", "R4"))
        + section("BLUE", plan([mount("1L", "S1")]))
        + totals("2 of 2", "none")
    expect outlook([red_bus], spares)
      == section("RED", plan([mount("2LO", "S1")])) + totals("1 of 1", "S2")
  })
}

test "an earlier bus takes a longer plan for one that's off the road, but not on watch"
    with scenarios {
  red_bus = red.at("2LO", none).at("2RI", retread("R5", diameter: 1003))
  spares: List<Tire> = [tire("S1"), retread("S2", diameter: 1007)]
  on_watch = blue.at("1L", tire("B1", 4.5))
  with_tool(() => {
    expect outlook([red_bus, blue.at("1L", none)], spares)
      == section("RED", plan([
        "At 2LO, mount R6 from 2RO.",
        "At 2RO, mount spare S2. R6 goes to 2LO.",
      ]))
        + section("BLUE", plan([mount("1L", "S1")]))
        + totals("2 of 2", "none")
    expect outlook([on_watch, red_bus], spares)
      == section("BLUE", goes_without)
        + section("RED", plan([mount("2LO", "S1")]))
        + totals("2 of 2", "S2")
    expect outlook([on_watch], spares, 0)
      == section("BLUE", plan([mount("1L", "S1", "B1")])) + totals("1 of 1", "S2")
    expect outlook([on_watch], [], 0) == section("BLUE", cannot_be_fit) + totals("1 of 1", "none")
  })
}

test "a tire that comes off isn't offered to another bus" with scenarios {
  red_bus = red.at("1L", Tire { ..tire("R1"), repairs: ["section"] })
  with_tool(() => {
    expect outlook([red_bus, blue.at("2LO", none)], [tire("S1")])
      == section("RED", plan([mount("1L", "S1", "R1")]))
        + section("BLUE", goes_without)
        + totals("1 of 2", "none")
  })
}

test "in a depot, the worst spare is the one that's left" with scenarios {
  var spares: List<Tire> = each([retread("S1"), retread("S3")], [retread("S3"), retread("S1")])
  spares.insert(each(0, 1, 2), poor)
  options = each("", "--fit")
  buses: List<Bus> = [uneven(red), uneven(blue)]
  either_way = [("S1", "S3"), ("S3", "S1")].map(((reds, blues)) => {
    section("RED", plan([mount("2LO", reds)], [uneven_fault("R")]))
      + section("BLUE", plan([mount("2LO", blues)], [uneven_fault("B")]))
      + totals("2 of 2", "POOR")
  })

  with_tool(() => {
    expect either_way.has(outlook(buses, spares, options: options))
  })
}

test "a bus takes a poor spare if the better one gets another back on the road" with scenarios {
  spares = each([tire("S1"), poor], [poor, tire("S1")])
  options = each("", "--fit")
  buses: List<Bus> = [uneven(red), blue.at("1L", none)]
  to_watch: List<Text> = [
    uneven_fault("R", "             "),
    "2LO (POOR), 2LI (R4)  diameters in the pair differ by 6 mm (watch above 4 mm)",
    "2LO (POOR), 2LI (R4)  treads in the pair differ by 3 mm (watch above 2 mm)",
  ]
  with_tool(() => {
    expect outlook(buses, spares, options: options)
      == section("RED", plan([mount("2LO", "POOR")], to_watch))
        + section("BLUE", plan([mount("1L", "S1")]))
        + totals("2 of 2", "none")
  })
}

test "the earlier of two buses on watch gets the one spare" with scenarios {
  (red_bus, blue_bus) = (red.at("1L", tire("R1", 4.5)), blue.at("1L", tire("B1", 4.5)))
  (first, second, outgoing) = each((red_bus, blue_bus, "R1"), (blue_bus, red_bus, "B1"))
  options = each("", "--fit")
  with_tool(() => {
    report_text = judge_depot(depot_file([first, second], [tire("S1")]), options).stdout
    expect [first, second].all(bus => report_text.contains("Bus {bus.name}: WATCH\n"))
    expect outlook([first, second], [tire("S1")], 0, options)
      == section(first.name, plan([mount("1L", "S1", outgoing)]))
        + section(second.name, goes_without)
        + totals("2 of 2", "none")
  })
}

test "a bus on watch only gets a spare once the others have the better ones" with scenarios {
  spares = each([retread("S1"), poor], [poor, retread("S1")])
  options = each("", "--fit")
  buses: List<Bus> = [green_on_watch.at("2LI", retread("G4", diameter: 996)), uneven(red)]
  with_tool(() => {
    expect outlook(buses, spares, options: options)
      == section("GREEN", goes_without)
        + section("RED", plan([mount("2LO", "S1")], [uneven_fault("R")]))
        + totals("2 of 2", "POOR")
  })
}

// ---- Sharing a depot's rack with --fit ----

test "with --fit, a depot's earlier bus is made fit first" with scenarios {
  buses: List<Bus> = [red.at("2LO", none), blue.at("2LO", none)]
  red_is_fit = section("RED", two_half_worn("S", "S", "R4"))
  all_run = totals("2 of 2", "none")
  with_tool(() => {
    expect outlook_with_half_worn(buses, 4, "--fit")
      == red_is_fit + section("BLUE", two_half_worn("S", "S", "B4")) + all_run
    expect outlook_with_half_worn(buses, 3, "--fit")
      == red_is_fit + section("BLUE", one_half_worn("S", "B4")) + all_run

    // RED could be fit with both spares, but BLUE would then stay off the road.
    expect outlook_with_half_worn(buses, 2, "--fit")
      == section("RED", one_half_worn("S", "R4"))
        + section("BLUE", one_half_worn("S", "B4"))
        + all_run
  })
}

test "with --fit, a bus on watch still comes last" with scenarios {
  buses: List<Bus> = [green_on_watch, red.at("2LO", none)]
  all_run = totals("2 of 2", "none")
  with_tool(() => {
    expect outlook_with_half_worn(buses, 2, "--fit")
      == section("GREEN", goes_without) + section("RED", two_half_worn("S", "S", "R4")) + all_run
    expect outlook_with_half_worn(buses, 2, "")
      == section("GREEN", plan([mount("2LI", "S", "G4")]))
        + section("RED", one_half_worn("S", "R4"))
        + all_run
  })
}

test "with --fit, eight of 40 buses get two spares each" with scenarios {
  buses = List.filled_by(40, n => {
    sound = entries.bus("N{n}", "T{n}-")
    if n % 5 == 0 { sound.at("2LO", none) } else { sound }
  })

  plans = List.filled_by(8, n => section("N{5 * n}", two_half_worn("S", "S", "T{5 * n}-4")))
  with_tool(() => {
    expect outlook_with_half_worn(buses, 30, "--fit")
      == plans.join("") + totals("40 of 40", List.filled(14, "S").join(", "))
  })
}

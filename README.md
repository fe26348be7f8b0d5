# Bus Tire Fitness

This program tells a garage mechanic whether a bus may run on its tires, and which swaps and spares would mend it. It judges every tire by its position and its neighbors, against your fleet's limits. The verdict is **fit**, **watch** (the bus passes, but needs another look soon) or **off the road**. It can also plan a whole depot from one rack of spares. It's a library written in Stet, with a small command.

## Judging a bus
Build the command in this folder, and give it the limits and a bus:

    stet build src/tirefit/main.stet -o tmp/tirefit
    tmp/tirefit --limits examples/limits.json examples/bus.json

```text
OFF THE ROAD
  off the road  1L (A101)               1 section repair (maximum 0)
  off the road  2RO (B204)              shallowest groove is 1.5 mm (minimum 1.6 mm)
  watch         2RO (B204)              grooves differ by 3.5 mm (watch above 2 mm): worn on one shoulder, so check the alignment
  off the road  2RI (B203), 2RO (B204)  diameters in the pair differ by 10 mm (maximum 6 mm)
  off the road  2RI (B203), 2RO (B204)  treads in the pair differ by 6.5 mm (maximum 3 mm)
  watch         2LI (B202), 2RO (B204)  diameters on the axle differ by 13 mm (watch above 10 mm)
  off the road  2LO (B201), 2RO (B204)  treads on the axle differ by 7.5 mm (maximum 5 mm)

Plan, for 3 wheels:
  At 1L, mount B202 from 2LI. A101 goes to 2RO.
  At 2LI, mount spare S301. B202 goes to 1L.
  At 2RO, mount A101 from 1L. B204 leaves the bus.

Afterward: FIT
```

`2RO` is the second axle's right outer wheel. The steps name each tire by where it is now, and the bus is only known to pass once they're all done.

A bus that's off the road gets the shortest plan that passes, which is the one that changes the fewest wheels. That may leave it on watch. Add `--fit` to get the shortest plan that leaves it fit, if there is one, as you can try on examples/half_worn.json. A bus on watch only gets a plan that leaves it fit, and a fit bus gets none.

The exit code is 0 if every bus may run as it stands, 1 if any is off the road, 2 for wrong input, and 3 if the report couldn't be written. Give `-` for a bus or a depot to read it from standard input. Giving `--limits` or `--depot` twice is wrong input, even with the same file, but `--fit` may be repeated.

## Planning a depot
Give a depot in place of the bus:

    tmp/tirefit --limits examples/limits.json --depot examples/depot.json

The report has each bus's verdict, then the plans, and then the spares that are left. A tire that comes off isn't offered to another bus, so the jobs can be done in any order, or skipped.

List the most needed bus first. Buses that are off the road are served in that order. An earlier one may take another spare or a longer plan, or end on watch, so that a later one can run, but it never loses its plan. With `--fit`, the same buses get back on the road, and they're then made fit in order, as far as the rack allows. Buses on watch come last, and get what's left.

## What to enter
Start from the files in examples/. Lengths are in millimeters, to at most two places, and loads are in whole kilograms. **The example's limits are only an illustration.** Use your fleet's.

A bus's file has its `axles`, in order from the front, and optional `spares`. The first axle has to steer. A depot's file has `buses`, each with a `name` and its `axles`, and optional `spares`.

| Field | What it is |
|-|-|
| An axle's `role`, `wheels` | `steer`, `drive` or `trailing`, and `single` or `dual` |
| Its `load_kg` | The most that the whole axle carries |
| Its `diameter_mm` | The `min` and `max` of the tires that it takes |
| Its `tires` | Two or four, from left to right (LO, LI, RI, RO), with `null` for an empty position |
| A tire's `serial`, `diameter_mm`, `is_retread` | Its serial number, its measured diameter, and `true` or `false` |
| Its `grooves_mm` | Each groove's depth, from one shoulder to the other |
| Its `repairs` | A `"puncture"` or a `"section"` for each repair |
| Its `single_rating_kg`, `dual_rating_kg` | Its load ratings. Without a dual rating, it can't go on a dual axle. |

| Limit | Watch | Off the road |
|-|-|-|
| `steer`, `drive`, `trailing` | The shallowest groove is below `watch_tread_mm` | It's below `min_tread_mm`, or the tire is over `max_punctures` or `max_sections`, or is a retread where `allows_retreads` is false |
| `uneven_wear_mm` | A tire's grooves differ by more | |
| `pair` | Two tires side by side differ in diameter or tread by more than `watch` | By more than `max` |
| `axle` | Any two tires on one axle differ by more than `watch` | By more than `max` |

A bus is also off the road if a position is empty, a tire is outside its axle's diameters, or a tire's rating is less than an equal share of its axle's load.

A file is refused if any tire has a single rating above 10,000 kg, a dual rating above its single rating, or a groove deeper than 30 mm. **A slip within those bounds is taken as entered, and so is a range of diameters that's too wide.** A groove of 21 mm, typed for 2.1, is believed.

**An axle or a groove that you leave out isn't noticed.** A bus whose rear axle is missing from the file can be FIT, and so can one whose shallowest groove wasn't entered.

## Speed
The verdicts come at once, and an ordinary night is quick. For 40 buses of up to 10 wheels, with eight off the road and 30 spares, the plans usually take under a second. The slowest such night that we've found takes 3 to 9 seconds, depending on the machine. test/time_nights.py measures such nights.

The search for plans is exact and has no time limit, and in a depot no bus gets its plan until they all have. It can still take tens of seconds or minutes, and a gigabyte of memory, in these cases:
- A dozen or more buses need nearly all of a large, assorted rack, above all with `--fit`.
- A hundred or more buses compete to be fit.
- Few tires match, on a bus of 14 wheels or more, or among a thousand spares.

## Using the library
Add it to a Stet program with `stet add THIS_FOLDER garage/tirefit`, where `garage` can be any name of yours. It does no input or output.

```stet
import garage/tirefit
import garage/tirefit/fleet
import garage/tirefit/inspections

pub fn wheels_to_change(bus_json: Str, limits_json: Str) -> Int? {
  answer = tirefit.advise(inspections.read(bus_json), fleet.read(limits_json))
  answer.plan?.changes.size
}
```

For a depot, use `depots.read` and `tirefit.advise_depot`. Both kinds of advice take `aim: :fit`, which does what `--fit` does, and `report` puts them into words. `checks` judges a tire, a pair, an axle, a bus or a depot without waiting for a plan. `plans.Plan.new` and `depot_plans.DepotPlan.new` check changes of your own.

## What's proved, and what's only tested
The proofs start from the measurements once they've been read. They don't say that the search ends, or that nothing panics.

These are **proved** for every input:
- The verdict follows the rules under "What to enter" exactly, for a bus by itself or in a depot. The shallowest groove decides a tire's tread.
- Each fault is found once, on the right wheels and with the right numbers, and nothing else is. Wear is only put down to inflation or alignment if the grooves show it.
- A bus or a depot is refused for a repeat exactly when a serial number or a name appears twice.
- `Plan.new` accepts your own changes exactly when they name real positions once each, use only the bus's tires and spares, and leave it passing with no tire on it twice.
- A bus that's planned by itself isn't given a spare while a better one goes unused. What counts as better, which NOTES.md defines, is only tested.
- A depot's spares that are left, and its count of buses that may run, agree with its plans.
- The command writes every verdict before it searches. Once the files are read, it exits with 0 or 1 as above, or else with 3.

These are **checked on every call,** with a proof that nothing gets past the check. If the search ever broke one, the program would stop with exit code 101.
- No tire is beyond the bounds on its ratings and grooves.
- A plan fills every position, uses only its own bus's tires and the spares, uses none twice, and leaves the whole bus passing.
- A plan that's offered improves its bus's verdict.
- In a depot, no tire is in two plans, and none that's offered mounts a spare while a better one is left.

These are **only tested:**
- A plan is found whenever there is one, none is shorter, and `--fit` leaves a bus fit where it can. The tests compare with trying every lineup on small buses.
- The rack is shared in the order above, and a bus is rightly told that its spares go to others. The tests compare with trying every way to share a small rack.
- The files are read correctly, wrong input is refused, and the report says in words what was found.
- An ordinary night takes under 10 seconds.

To run the proofs and the tests, use `stet prove` and `stet test --scripts`. NOTES.md has the rules in full.

# Bus Tire Fitness

A library, and a small command, that judges every tire on a bus by its position and its neighbors. The verdict is **fit**, **watch** (it may run, but needs another look soon) or **off the road**. If swaps and spares can improve the verdict, it gives the plan that changes the fewest wheels, or if you ask, the shortest that leaves the bus fit. It can also plan a whole depot from one rack of spares.

## Running it

    stet build src/tirefit/main.stet -o tmp/tirefit
    tmp/tirefit --limits examples/limits.json examples/bus.json

```text
OFF THE ROAD
  off the road  1L (A101)               1 section repair (maximum 0)
  off the road  2RO (B204)              shallowest groove is 1.5 mm (minimum 1.6 mm)
  watch         2RO (B204)              grooves differ by 3.5 mm (watch above 2 mm): worn on one shoulder, so check the alignment
  off the road  2RI (B203), 2RO (B204)  diameters in the pair differ by 10 mm (maximum 6 mm)
  off the road  2RI (B203), 2RO (B204)  treads in the pair differ by 6.5 mm (maximum 3 mm)
  watch         2LI (B202), 2RO (B204)  diameters on the axle differ by 13 mm (watch above 10 mm)
  off the road  2LO (B201), 2RO (B204)  treads on the axle differ by 7.5 mm (maximum 5 mm)

Plan, for 3 wheels:
  At 1L, mount B202 from 2LI. A101 goes to 2RO.
  At 2LI, mount spare S301. B202 goes to 1L.
  At 2RO, mount A101 from 1L. B204 leaves the bus.

Afterward: FIT
```

`2RO` is the second axle's right outer wheel. A plan's steps are one job, and name each tire by where it is now. The bus is only known to pass once they're all done.

A plan never mounts a spare while a better one goes unused. Another is better if the bus would pass with it in the same position, and have fewer faults. It's also better if there'd be as many, the first would be on watch for its shallowest groove, and the other's is deeper.

Give `-` for the bus to read it from standard input. Giving an option twice is wrong input, even with the same file. The exit code is 0 if the bus may run as it stands, 1 if it's off the road (with or without a plan), 2 for wrong input, and 3 if the report couldn't be written. The verdict and the faults are printed before the search for a plan begins, so a reader that stops early, such as `head`, may cause a 3.

## A whole depot
    tmp/tirefit --limits examples/limits.json --depot examples/depot.json

```text
Bus RED: OFF THE ROAD
  off the road  2LO  no tire
Bus BLUE: OFF THE ROAD
  off the road  1L  no tire
Bus GREEN: OFF THE ROAD
  off the road  1L  no tire

Bus RED:
Plan, for 1 wheel:
  At 2LO, mount spare S2.

Afterward: WATCH
  watch  2LO (S2), 2LI (R4)  treads in the pair differ by 2.5 mm (watch above 2 mm)

Bus BLUE:
Plan, for 1 wheel:
  At 1L, mount spare S1.

Afterward: FIT

Bus GREEN:
No plan: the spares that it needs go to other buses.

Buses that may run afterward: 2 of 3
Spares left: none
```

By itself, RED would take S1 and be fit. But S2 is a retread, which can't steer, so RED takes that and leaves S1 for BLUE.

The depot's file has `buses`, with the most needed first, and optional `spares`. Each bus has only a `name` and its `axles`. The whole depot is refused for anything that would refuse one bus, a repeated name, or a serial number that appears twice anywhere.

1. A plan uses only its own bus's tires and the rack. A tire that comes off isn't offered to another bus, so the jobs can be done in any order, or skipped.
2. Buses that are off the road come first, in the file's order. Each gets a plan exactly when there's any way for it to pass along with the earlier ones that got a plan. An earlier bus may have to take another spare or a longer plan, or end on watch, but it never loses its plan.
3. Each of those plans changes the fewest wheels, and leaves the bus fit if one as short does, for the spares that the others of them leave. None mounts a spare while a better one is left.
4. Buses on watch come last, in the file's order, and get what's still left.

Give a bus or a depot, and not both. `--depot -` reads standard input. The exit code is 1 if any bus is off the road as it stands, and otherwise as for one bus. Every verdict is printed before any search.

## Leaving a bus fit
The shortest plan that passes often leaves a bus on watch. To do the whole job, add `--fit`:

    tmp/tirefit --limits examples/limits.json --fit examples/half_worn.json

```text
OFF THE ROAD
  off the road  2LO  no tire

Plan, for 2 wheels:
  At 2LO, mount spare S2.
  At 2LI, mount spare S1. R4 leaves the bus.

Afterward: FIT
```

Without `--fit`, this bus gets one half-worn spare, beside a deeper tire, and ends on watch. With it, a bus that's off the road gets the shortest plan that leaves it fit, however many more wheels that takes. If there's none, it gets the shortest that passes, or no plan. A bus on watch, or a fit one, is treated as usual.

With `--depot`, rules 1, 2 and 4 above still hold, so **the same buses get back on the road as without `--fit`.** In place of rule 3:

- Those buses are made fit in the file's order. Each ends fit exactly when there's any way for it to, while all of them pass and the earlier ones that end fit still do. So if two can't both be fit, the earlier one is. But it may have to take other spares or a longer plan, if that lets both be.
- Each plan is the shortest that leaves its bus fit, or if there's none, the shortest that passes, for the spares that the others of them leave. So none leaves a bus on watch if its own tires and the unused spares could have made it fit, or mounts a spare while a better one is left.

Longer plans use more spares, so fewer may be left for the buses on watch.

## What to enter
Start from the files in examples/. Lengths are in millimeters, to at most two places, and loads are in whole kilograms. **The example's limits are only an illustration.** Use your fleet's.

| In the bus's file | |
|-|-|
| `axles` | In order from the front. The first has to steer. |
| An axle's `role`, `wheels` | `steer`, `drive` or `trailing`, and `single` or `dual` |
| Its `load_kg` | The most that the whole axle carries |
| Its `diameter_mm` | The `min` and `max` of the tires that it takes. Every axle needs both. |
| Its `tires` | Two or four, from left to right (LO, LI, RI, RO), with `null` for an empty position |
| `spares` | Optional: the tires that are available |
| A tire's `serial`, `diameter_mm`, `is_retread` | Its serial number, its measured diameter, and `true` or `false` |
| Its `grooves_mm` | Each groove's depth, from one shoulder to the other |
| Its `repairs` | A `"puncture"` or a `"section"` for each repair |
| Its `single_rating_kg`, `dual_rating_kg` | Its load ratings. Without a dual rating, it can't go on a dual axle. |

A tire is wrong input, whether it's mounted or a spare, if its single rating is above 10,000 kg, its dual rating is above its single rating, or any groove is deeper than 30 mm. A value that's exactly at a bound is accepted. The bounds are fixed, and don't apply to diameters, an axle's load or the fleet's limits. **A slip within them is taken as entered, and so is a range of diameters that's too wide.** A groove of 21 mm, typed for 2.1, is believed.

**An axle or a groove that you leave out isn't noticed.** A bus whose rear axle is missing from the file can be FIT, and so can one whose shallowest groove wasn't entered.

| In the fleet's limits | Watch | Off the road |
|-|-|-|
| `steer`, `drive`, `trailing` | The shallowest groove is below `watch_tread_mm` | It's below `min_tread_mm`, or the tire is over `max_punctures` or `max_sections`, or is a retread where `allows_retreads` is false |
| `uneven_wear_mm` | A tire's grooves differ by more | |
| `pair` | Two tires side by side differ in diameter or tread by more than `watch` | By more than `max` |
| `axle` | Any two tires on one axle differ by more than `watch` | By more than `max` |

A bus is also off the road if a position is empty, a tire is outside its axle's diameters, or a tire's rating is less than an equal share of its axle's load.

## The library
It does no input or output. Add it to a Stet program with `stet add THIS_FOLDER garage/tirefit`, where `garage` can be any name of yours, and then:

```stet
import garage/tirefit
import garage/tirefit/fleet
import garage/tirefit/inspections

pub fn wheels_to_change(bus_json: Str, limits_json: Str) -> Int? {
  answer = tirefit.advise(inspections.read(bus_json), fleet.read(limits_json))
  answer.plan?.changes.size
}
```

- `tirefit.advise` returns the judgment and the plan, and `report.advice_text` puts them into words. Its search can be slow (see Speed), so to show a verdict at once, call `check_bus` first.
- `tirefit.advise(inspection, limits, aim: :fit)` and `tirefit.advise_depot(depot, limits, aim: :fit)` do what `--fit` does. The aim is a `faults.Standard`, and is `:passes` if you leave it out.
- `checks.check_tire`, `check_pair`, `check_axle` and `check_bus` judge without planning.
- `Tire.uneven_wear` tells wear in the center, on both shoulders, on one shoulder, or irregular.
- `plans.Plan.new` checks changes of your own, and says why if it refuses them.
- For a depot, `depots.read` or `Depot.new` makes one, `checks.check_depot` judges its buses, `tirefit.advise_depot` shares the rack, and `report.depot_advice_text` puts that into words. `depot_plans.DepotPlan.new` checks your own changes for all the buses together.

`inspections.read` and `depots.read` fail on wrong input, and say where it is. If you build a bus yourself, an `Axle` without its diameters doesn't compile, and making or changing a `Tire` so that it's beyond the bounds is a panic, as a groove below 0 mm is.

## What's proved, and what isn't
The proofs start from the measurements once they've been read, and don't cover the words that an answer is put into. None says that a plan is found when there is one, that the search ends, or that nothing panics. They hold with `--fit` too, but that it leaves a bus fit where it can is only tested.

**Proved,** for every input:
- A tire's tread is its shallowest groove, and every groove has to meet the minimum.
- A bus is off the road exactly when one of the reasons under "What to enter" applies, and fit exactly when there's no reason for watch either. standards.stet states those rules.
- Each fault is listed once, on the right wheels and with the right measurement, limit and pattern of wear, and nothing else is listed. That holds for the bus as it stands and after a plan. For a whole axle, the fault is that of the two tires that differ most. diagnosis.stet states those rules.
- No bus passes, as it stands or after a plan, unless each tire is within the diameters that were given for its axle.
- No bus passes if a wheel's share of the load is above its tire's single rating, or above 10,000 kg.
- A tire is only called worn in the center if a middle groove is shallower than both shoulders, on both shoulders if a middle groove is deeper than both, and on one shoulder if its shoulders differ.
- A wheel gets an off-the-road fault of its own exactly when it's empty, or its tire isn't allowed on that axle. A mismatch always names two wheels.
- A bus and its spares are refused for a repeat exactly when a serial number appears twice, and the refusal names one that does. A depot is refused for a repeat exactly when a name or a serial number appears twice.
- `Plan.new` accepts your own changes exactly when they use tires from the bus or its spares, name only real positions and none of them twice, and leave the bus passing with no serial number on it twice. The reason that it gives for a refusal is true.
- A fit bus that's planned by itself gets no plan.
- A bus that's planned by itself isn't given a spare while a better one goes unused. upgrades.stet says what's better, and that's tested against the report's lines on 4,000 drawn buses and 4,200 depots.
- Each bus in a depot gets the verdict and the faults that it would by itself.
- A depot's spares that are left are just those that no plan mounts. The buses that may run afterward are just those that pass once every plan is done.
- The command writes every bus's verdict and faults before it searches for a plan.
- Once both files have been read, the exit code is 1 if any bus is off the road and 0 if none is. The only other code that it can then return is 3.

**Checked on every call,** with a proof that nothing can get past the check:
- No tire has a single rating above 10,000 kg, a dual rating above its single rating, or a groove deeper than 30 mm. That's checked whenever a tire is made or changed.
- A plan fills every wheel position, uses each serial number at most once, uses only tires from the bus and its spares, and leaves the whole bus passing.
- A plan from the command, `advise` or `advise_depot` improves its bus's verdict, so a fit bus in a depot gets none. Changes of your own aren't checked for that.
- In a depot, each plan uses only its own bus's tires and the rack, and no serial number is in two plans. So no plan needs a tire that's on another bus, whichever of the others are done.
- In a depot, no plan from the command or `advise_depot` mounts a spare while a better one is left.

If the search ever proposed changes that failed those checks, the program would stop with an error and exit code 101.

**Only tested:**
- That a plan is found whenever there is one, that none is shorter, and that it leaves the bus fit if one as short does. The tests compare with trying every lineup, on 5,000 buses of up to 10 wheels, half through `advise` and half through the search alone. 3,000 of them have drawn limits, diameter ranges, repairs, weak or missing ratings, and axles of any role. They also compare 60 buses of 12 and 14 wheels, with up to 2 spares. Two of the search's steps, narrowing a branch and splitting one, are proved to lose no lineup whose tires match. How it's set up, its bounds and its choice of the cheapest lineup aren't proved.
- That the rack is shared by rules 2 to 4, so that no bus is left off the road for nothing, and that a bus is rightly told whether its spares go to others. The tests compare with trying every set of spares and every lineup, on 1,200 depots of up to 6 buses, 6 wheels and 7 spares. The steps that find each bus's sets of spares, and that choose among them, are also compared with trying everything. About 200 depots of 40 buses, of the kinds under Speed, are tested to take under 10 s, and to mount each spare once or leave it. One of each kind has to give the same report twice.
- That `--fit` gives the shortest plan that leaves a bus fit, and otherwise the usual advice. That's compared with trying every lineup, on the 2,560 of those buses that go through `advise`. On the 1,200 depots, the tests also compare which buses end fit with trying every way to share the rack, and check that no plan ends on watch if the unused spares could have made it fit.
- The printed report. A depot's is tested by example. On 800 drawn buses, a test follows every word of the plan's steps, and expects the bus that was checked and the verdict after "Afterward". On 500, each fault has to get its line, with its wheels and serial numbers. The words for each fault are tested by example.
- Reading the files, the words and places that refuse one, the spelling of serial numbers and names, and when the exit code is 2 or 3. That a tire within the bounds is accepted is tested on 450 tires at and around them.

## Speed
The verdict comes at once. The search for a plan is exact, and has no time limit. Its time grows exponentially with the number of axles when few tires match, and is longest where there turns out to be no plan.

| Wheels | Drawn buses, with up to 200 spares | Buses that were built to be slow |
|-|-|-|
| Up to 10 | 4,000 took under 0.1 s each | 1 s with 30 spares. 14 s with 1,000, if a pair's diameters have to be equal and hardly any are |
| 14 | 400 took under 1 s each | 9 s with 5 spares |
| 18 | 2 of 400 took over 10 s, and the slowest 26 s | Not tried, but a drawn one has taken over 3 minutes |

With `--fit`, the drawn buses of up to 14 wheels were within the same times. The last column is from earlier trials of the same search.

Those aren't upper bounds. A large stock isn't slow by itself: 14 wheels and 10,000 spares with many matches took under 1 s.

Sharing a rack is exact too, and has no time limit. These times are for whole nights of 40 buses with 6 to 10 wheels, eight of them off the road. `PROGRAM=tmp/tirefit test/depot.py 1000` draws the 1,000 nights of each row, and measures them again. In the first four rows, the eight have lost anything from one tire to all of them. In the rest they have 10 wheels, and the spares are assorted.

| The night | Median | Slowest | Median with `--fit` | Slowest with `--fit` |
|-|-|-|-|-|
| 30 spares, all alike | 0.01 s | 0.1 s | 0.02 s | 0.1 s |
| 30 spares in five batches | 0.01 s | 0.3 s | 0.02 s | 0.4 s |
| The same, but a batch's tires are only nearly alike | 0.01 s | 0.2 s | 0.02 s | 0.5 s |
| 30 spares, no two alike | 0.01 s | 0.1 s | 0.02 s | 0.4 s |
| 30 spares, and unevenly worn buses | Under 0.01 s | 0.01 s | 0.01 s | 0.8 s |
| 30 spares, and each bus lacks four tires | 0.08 s | 0.2 s | 0.3 s | 1.7 s |
| 30 spares, and each bus lacks one tire, but needs four to be fit | 0.01 s | 0.01 s | 0.2 s | 1.4 s |
| 30 spares, and any mix of wear and missing tires | 0.01 s | 0.4 s | 0.05 s | 1.2 s |
| 30 spares, and each bus lacks up to six tires | 0.01 s | 3.3 s | 0.04 s | 3.3 s |
| 100 to 200 retreads, and too few tires that can steer | 0.02 s | 0.1 s | 0.02 s | 0.1 s |

Those aren't upper bounds either. The slowest nights are those where the rack is only just enough, or only just not.

**What's still slow** is a dozen or more buses that between them need nearly all of a large, assorted rack, a hundred or more that compete to be fit, and long buses. No bus gets its plan until they all have.

| Beyond an ordinary night | Time |
|-|-|
| 4,000 buses, 8 of them off the road, and 30 spares | Under 0.1 s |
| 1,000 buses, 200 of them off the road, and 30 spares | Up to 1.1 s, in 12 trials |
| Two buses that want the one steering tire, among 200 assorted retreads | Under 0.01 s, and under 20 MB |
| Three buses that compete for steering tires, among 5,000 retreads | Under 0.1 s |
| With `--fit`: eight buses that need up to 10 tires each, and 60, 100 or 200 assorted spares | Up to 0.6 s, in 600 trials |
| Eight buses of 12 or 14 wheels off the road, and 30 assorted spares | Up to 1.1 s, or 8 s with `--fit`, in 36 trials |
| 16 buses that each lack four tires, and 60 assorted spares | Up to 2 s, in 12 trials |
| The same, with `--fit` | 7 of 12 took over 10 s. Three were still running when the trial ended at 30 s, with up to 1 GB |
| 26 such buses and 100 spares, without `--fit` | 20 to 28 s, in four trials |
| With `--fit`: 100 buses that each need two spares to be fit, and 150 spares that are alike | 12 s |
| The same, with 500 buses and 750 spares | Still running when the trial ended at 30 s |

# Notes

## Rules that must always hold
1. The shallowest groove decides whether a tire has enough tread. Deep grooves beside it never make up for it.
2. A bus is off the road exactly when a wheel position is empty, or a tire, a pair or an axle breaks one of the fleet's limits for where it is.
3. No bus passes, as it stands or after a plan, unless each of its tires is within the diameters that were given for its axle.
4. Every fault is reported, once, on the wheels that have it.
5. Wear is only put down to inflation or alignment if the grooves show it.
6. A plan is offered only if it fills every wheel position and the whole bus passes afterward. It uses each serial number at most once, and only its own bus's tires and the spares. In a depot, no serial number is in two plans, so each leaves its bus passing whichever of the others are done.
7. A plan that's offered improves the verdict.
8. Doing what the printed steps say gives the bus that was checked, and the verdict after "Afterward".
9. If swaps and spares can get a bus back on the road, it gets the shortest plan that does. With `--fit`, it gets the shortest that leaves it fit, if any does, so it's never left on watch when its own tires and the unused spares could have made it fit. In a depot, that's with the spares that the other off-the-road buses' plans leave. There, `--fit` makes a bus fit if it can be while all the others still get back on the road, and the earlier ones that end fit still do, so none ends on watch for a later one to be fit.
10. A depot's buses are served in order. None is left off the road if it could pass along with all the earlier ones that get back on it, and none loses its plan to a later one. A bus on watch only gets spares that the off-the-road buses, and the earlier buses on watch, have left, and no other plan changes for its sake.
11. No plan mounts a spare while a better one goes unused. Another is better if, in the same position and with the rest of the plan unchanged, the bus still passes, and either has fewer faults, or has as many while the first spare is on watch for its shallowest groove and the other's is deeper. In a depot, the unused spares are those under "Spares left".
12. The search for a plan, or for a way to share a rack, never gives up, so "No plan" always means that there is none.
13. No verdict from the command waits for the search for a plan.
14. There's no verdict or plan for input that repeats a serial number or a bus's name, or has a tire whose single rating is above 10,000 kg, whose dual rating is above its single rating, or that has a groove deeper than 30 mm.
15. No file that's named on the command line is silently ignored.
16. The same input always gives the same report.

## Other rules that a user would notice
- A measurement that's exactly at a limit or a bound is within it. The bounds on a tire's ratings and grooves don't apply to diameters, an axle's load or the fleet's limits.
- If a plan that's just as short as the shortest leaves the bus fit, that one is chosen. Among plans that leave it on watch, rule 11 only compares those that differ by one spare, so the one that's offered may not leave the least to watch.
- A plan may move or take off a good tire, to find its neighbor a match.
- In a depot, a bus that's off the road gets the better spare, even if that one would have made a bus on watch fit.
- Where a rack can be shared in several ways, the one that's offered may not change the fewest wheels in all, or leave the most spares for the buses on watch.
- Changes of your own don't have to be the fewest, or improve the verdict, as long as the bus passes afterward. One that names a tire that's already in place is counted, and its step says to leave the tire where it is.
- Tires are treated as interchangeable apart from their measurements. Rims, direction of rotation, pressure and age aren't considered, and diameters aren't compared between axles.
- In naming a pattern of wear, a groove counts as worn if it's nearer to the shallowest than to the deepest. Wear in the center needs a worn middle groove, and wear on both shoulders one that isn't worn, or else it's irregular. Of an even number of grooves, either middle one will do.
- For diameter and for tread, a whole axle reports only the two tires that differ most, and in a tie, the leftmost two.
- Serial numbers and buses' names are visible ASCII. Case and spaces are ignored, and they're printed in capitals without spaces. A name may be the same as a serial number.
- Input gets no verdict if it repeats a field, has an unknown field, leaves out a field that isn't optional, or has a length that needs more than two places. Nothing is rounded or assumed.
- A depot's refusal gives a place by its path in the file, which counts from 0, as in `buses[1].axles[0]`. For a repeat it gives both places.
- A reader that stops early, such as `head`, may cause exit code 3, since the report is written in two parts.
- The library's `checks` only look at measurements. It's making an `Inspection` that refuses a repeated serial number.
- In the library, an `Axle` without its diameters doesn't compile, and making or changing a `Tire` so that it's beyond the bounds, or has a groove below 0 mm, is a panic.

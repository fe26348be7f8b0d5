# Notes

## Open questions
None.

## Rules that must always hold
1. The shallowest groove decides whether a tire has enough tread. Deep grooves beside it never make up for it.
2. A bus is off the road exactly when a wheel position is empty, or a tire, a pair or an axle breaks one of the fleet's limits for where it is.
3. A plan puts a tire on every wheel position.
4. A plan uses each serial number at most once, and only tires that are on the bus or among the spares.
5. A plan is offered only if the whole bus passes afterward.
6. If swaps and spares can get a bus back on the road, I'm given a plan, and no other plan changes fewer wheels. With `--fit`, if any plan leaves it fit, I'm given one that does, and no other that does changes fewer wheels. In a depot, that's with the spares that the other off-the-road buses' plans leave.
7. I'm told of every fault, once, on the wheels that have it.
8. A plan that I'm offered improves the verdict.
9. Doing what the printed steps say gives the bus that was checked, and the verdict after "Afterward".
10. Wear is only put down to inflation or alignment if the grooves show it.
11. The command's verdict never waits for the search for a plan. In a depot, no bus's does.
12. No bus passes, as it stands or after a plan, unless each of its tires is within a diameter range that I gave for its axle.
13. No verdict or plan rests on a tire whose single rating is above 10,000 kg, whose dual rating is above its single rating, or that has a groove deeper than 30 mm.
14. The search for a plan never gives up, however long it takes, so "No plan" always means that there is none. That goes for sharing a rack too.
15. In a depot, a plan uses only its own bus's tires and the rack. No serial number is in two buses' plans, and each plan leaves its bus passing, whichever of the others are done.
16. No bus is left off the road if it could pass along with all the earlier-listed buses that get back on it. No bus loses its plan to a later one.
17. A bus on watch only gets spares that the off-the-road buses, and the earlier buses on watch, have left. No other plan changes for its sake.
18. A depot gets no verdict if it repeats a name, or has a serial number twice anywhere.
19. The same input always gives the same report.
20. With `--fit`, no plan leaves a bus on watch if its own tires and the spares that go unused could have made it fit.
21. With `--fit`, a bus that gets back on the road ends fit if it can while all the others still get back on it, and the earlier-listed ones that end fit still do. No bus ends on watch so that a later one can be fit.
22. No file that I name is silently ignored.
23. No plan mounts a spare while a better one goes unused. Another is better if, in the same position and with the rest of the plan unchanged, the bus still passes, and either has fewer faults, or has as many while the first spare is on watch for its shallowest groove and the other's is deeper. In a depot, the unused spares are those under "Spares left".

## Other rules that a user would notice
- A bus on watch passes. So a plan for a bus that's off the road may leave it on watch, and says so.
- A short plan is one that changes the fewest wheels. A swap counts as two, and a spare as one.
- Lengths are in millimeters, to two places, and loads are in whole kilograms.
- A measurement that's exactly at a limit is within it.
- Without `--fit`, or if no plan would leave it fit, a bus that's off the road gets the shortest plan that passes. If one that's just as short leaves it fit, that's chosen. Among plans that leave it on watch, rule 23 only compares those that differ by one spare, so the one that's offered may not leave the least to watch.
- In a depot, a bus that's off the road gets the better spare, even if that one would have made a bus on watch fit.
- A bus on watch gets a plan only if that leaves it fit. A fit bus gets none.
- A plan may move or take off a good tire, to find its neighbor a match.
- Changes of your own don't have to be the fewest, or improve the verdict, as long as the bus passes afterward. One that names a tire that's already in place is counted, and its step says to leave the tire where it is.
- Tires are treated as interchangeable apart from their measurements. Rims, direction of rotation, pressure and age aren't considered, and diameters aren't compared between axles.
- In naming a pattern of wear, a groove counts as worn if it's nearer to the shallowest than to the deepest. Wear in the center needs a worn middle groove, and wear on both shoulders one that isn't worn, or else it's irregular. Of an even number of grooves, either middle one will do.
- For diameter and for tread, a whole axle reports only the two tires that differ most, and in a tie, the leftmost two.
- Serial numbers and buses' names are visible ASCII. Case and spaces are ignored, and they're printed in capitals without spaces. A name may be the same as a serial number.
- A depot's refusal gives a place by its path in the file, which counts from 0, as in `buses[1].axles[0]`. For a repeat it gives both places.
- Where a rack can be shared in several ways, the one that's offered may not change the fewest wheels in all, or leave the most spares for the buses on watch.
- Input gets no verdict if it repeats a serial number or a field, has an unknown field, leaves out a field that isn't optional, or has a length that needs more than two places. Nothing is rounded or assumed.
- The library's `checks` only look at measurements. It's making an `Inspection` that refuses a repeated serial number.

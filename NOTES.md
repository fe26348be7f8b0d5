# Notes

## Open questions about the spec
- **Does a bus on watch "pass"?** We say yes: it may run, and needs another look soon. So a plan for a bus that's off the road may leave it on watch, and says so.
- **What makes a plan "short"?** We count the wheel positions whose tire changes, since each is a wheel to take off. A swap counts as two, and a spare as one.
- **Which units?** Millimeters, to two places, and whole kilograms.

## Rules that must always hold
1. The shallowest groove decides whether a tire has enough tread. Deep grooves beside it never make up for it.
2. A bus is off the road exactly when a wheel position is empty, or a tire, a pair or an axle breaks one of the fleet's limits for where it is.
3. A plan puts a tire on every wheel position.
4. A plan uses each serial number at most once, and only tires that are on the bus or among the spares.
5. A plan is offered only if the whole bus passes afterward.
6. If swaps and spares can get a bus back on the road, I'm given a plan, and no other plan changes fewer wheels.

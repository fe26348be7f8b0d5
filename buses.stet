// A bus's axles, and the tires that are on them.

pub module

import json { Json }
import ./fleet { Role }
import ./tires { Diameter, Kilograms, Tire }

pub table Wheels | count: Size {
  single         | 2
  dual           | 4
}

pub data DiameterRange is Json { min: Diameter, max: Diameter } where min <= max, "min is above max"

// The diameters have no default. Axles aren't compared with each other, so nothing else keeps a
// plan from fitting a whole axle with tires of the wrong size.
pub data Axle is Json {
  role: Role,
  wheels: Wheels,
  load_kg: Kilograms,          // the most that the whole axle carries
  diameter_mm: DiameterRange,  // the tires that it takes
  tires: List<Tire?>,          // from left to right, with none for an empty position
} where tires.size == wheels.count, "needs 2 tires if its wheels are single, and 4 if they're dual"

// Returns the wheels that run side by side, as indexes into `tires`.
pub fn Axle.pairs(self) -> List<(Size, Size)> {
  match @wheels {
    :single => []
    :dual => [(0, 1), (2, 3)]
  }
}

// The axles are in order from the front. If the first didn't have to steer, a slip in its role
// would let worn tires through.
pub type Axles = List<Axle>
  where it.size > 0 and it[0].role == :steer, "must begin with an axle whose role is steer"

// A wheel position. Both numbers count from 0: `axle` from the front, and `wheel` from the left.
pub data Position { axle: Size, wheel: Size }

// Returns none if no axle has this tire.
pub fn position_of(axles: [Axle], tire: Tire) -> Position? {
  for axle in 0..axles.size {
    if axles[axle].tires.find(tire) is some(wheel) { return Position { axle, wheel } }
  }

  none
}

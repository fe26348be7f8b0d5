// A bus's axles, and the tires that are on them.
import json { Json }
import ./fleet { Role }
import ./tires { Diameter, Kilograms, Tire }

pub table Wheels | count: Size {
  single         | 2
  dual           | 4
}

pub data DiameterRange is Json { min: Diameter, max: Diameter } where min <= max, "min is above max"

pub data Axle is Json {
  role: Role,
  wheels: Wheels,
  load_kg: Kilograms,           // the most that the whole axle carries
  diameter_mm: DiameterRange?,  // the tires that it takes, if that's limited
  tires: List<Tire?>,           // from left to right, with none for an empty position
} where tires.size == wheels.count, "needs 2 tires if its wheels are single, and 4 if they're dual"

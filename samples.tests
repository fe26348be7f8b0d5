// Sound equipment, for tests to start from.
import ./buses { Axle, Axles, DiameterRange, Wheels }
import ./depots { Bus, Name }
import ./fleet { Limits, Matching, Role, TireLimits, Tolerance }
import ./tires { Diameter, Grooves, Millimeters, Serial, Tire }

pub fn serial(text: Str) -> Serial { Serial.read(text) else panic("that's a serial number") }

pub fn tire(name: Str, grooves_mm: Grooves = [12, 12, 12], diameter_mm: Diameter = 1000) -> Tire {
  Tire {
    serial: serial(name),
    grooves_mm,
    diameter_mm,
    repairs: [],
    is_retread: false,
    single_rating_kg: 3500,
    dual_rating_kg: 3000,
  }
}

const rear_limits = TireLimits {
  min_tread_mm: 1.6,
  watch_tread_mm: 3,
  max_punctures: 2,
  max_sections: 1,
  allows_retreads: true,
}

pub const limits = Limits {
  steer: TireLimits {
    min_tread_mm: 3.2,
    watch_tread_mm: 5,
    max_punctures: 1,
    max_sections: 0,
    allows_retreads: false,
  },
  drive: rear_limits,
  trailing: TireLimits { ..rear_limits, min_tread_mm: 2 },
  uneven_wear_mm: 2,
  pair: Matching {
    diameter_mm: Tolerance { watch: 4, max: 6 },
    tread_mm: Tolerance { watch: 2, max: 3 },
  },
  axle: Matching {
    diameter_mm: Tolerance { watch: 10, max: 13 },
    tread_mm: Tolerance { watch: 4, max: 5 },
  },
}

pub const any_diameter = DiameterRange { min: 0.01, max: Millimeters.units(Int.max_value()) }

// Makes an axle that puts 3,000 kg on each of its two or four tires.
pub fn axle(role: Role, tires: [Tire?]) -> Axle {
  wheels: Wheels = if tires.size == 2 { :single } else { :dual }
  Axle { role, wheels, load_kg: 3000 * tires.size, diameter_mm: any_diameter, tires: copy tires }
}

pub fn bus(name: Str, axles: Axles) -> Bus {
  Bus { name: Name.read(name) else panic("that's a name"), axles }
}

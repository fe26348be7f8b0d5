// What a mechanic enters, for the command's tests. These types have none of the library's bounds,
// so that a test can enter what has to be refused.
import json { Json }

pub data Tire is Json {
  serial: Text,
  grooves_mm: List<F64>,
  diameter_mm: Int,
  repairs: List<Text> = [],
  is_retread: Bool = false,
  single_rating_kg: Int = 3550,
  dual_rating_kg: Int?,
}

// Makes a tire whose four grooves are equally deep.
pub fn tire(serial: Str, groove: F64 = 9, diameter: Int = 1000) -> Tire {
  Tire { serial, grooves_mm: List.filled(4, groove), diameter_mm: diameter, dual_rating_kg: 3250 }
}

pub fn retread(serial: Str, groove: F64 = 9, diameter: Int = 1000) -> Tire {
  Tire { ..tire(serial, groove, diameter), is_retread: true }
}

pub data Range is Json { min: Int, max: Int }

pub data Axle is Json {
  role: Text,
  wheels: Text,
  load_kg: Int,
  diameter_mm: Range??,  // It's left out if it's none, and null if it's some(none).
  tires: List<Tire?>,
}

pub fn axle(role: Str, tires: List<Tire?>) -> Axle {
  is_single = tires.size == 2
  Axle {
    role,
    wheels: if is_single { "single" } else { "dual" },
    load_kg: if is_single { 6600 } else { 12_000 },
    diameter_mm: some(some(Range { min: 970, max: 1020 })),
    tires,
  }
}

pub data Bus is Json { name: Text, axles: List<Axle> }

// Makes a bus that's fit, with retreads at the rear. Its tires are numbered from 1, in the order
// 1L, 1R, 2LO, 2LI, 2RI and 2RO.
pub fn bus(name: Str, prefix: Str) -> Bus {
  front = axle("steer", List.filled_by(2, wheel => some(tire("{prefix}{wheel + 1}"))))
  rear = axle("drive", List.filled_by(4, wheel => some(retread("{prefix}{wheel + 3}"))))
  Bus { name, axles: [front, rear] }
}

pub const red = bus("RED", "R")
pub const blue = bus("BLUE", "B")
pub const green = bus("GREEN", "G")

// Returns the bus with another tire at one position, or with none there.
pub fn Bus.at(take self, position: Str, mounted: Tire?) -> Bus {
  wheel = ["1L", "1R", "2LO", "2LI", "2RI", "2RO"].find(position) else panic("no such position")
  if wheel < 2 { @axles[0].tires[wheel] = mounted } else { @axles[1].tires[wheel - 2] = mounted }
  self
}

pub const worn_in_front = red.at("1L", tire("R1", 3)).at("1R", tire("R2", 3))
pub const green_on_watch = green.at("2LO", retread("G3", 6.5))

// The bus has an empty position, and stays on watch for its 1L whatever is mounted there.
pub fn uneven(take entered: Bus) -> Bus {
  if edit entered.axles[0].tires[0] is some(left) { left.grooves_mm[0] = 12 }
  entered.at("2LO", none)
}

// Spares that several tests use.
pub const small_spares: List<Tire> = [tire("S1", diameter: 760), tire("S2", diameter: 760)]
pub const poor = retread("POOR", 6, 1006)

pub fn half_worn(count: Size) -> List<Tire> { List.filled_by(count, n => retread("S{n + 1}", 6.5)) }

data BusFile is Json { axles: List<Axle>, spares: List<Tire> }
data DepotFile is Json { buses: List<Bus>, spares: List<Tire> }

pub fn bus_file(entered: Bus, spares: List<Tire> = []) -> Text {
  json.encode(BusFile { axles: entered.axles, spares })
}

pub fn depot_file(buses: List<Bus>, spares: List<Tire> = []) -> Text {
  json.encode(DepotFile { buses, spares })
}

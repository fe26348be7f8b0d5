// Everything that was measured for one bus: the tires on it, and the spares that it could be given.

pub module

import json { Json }
import ./buses { Axle, Axles }
import ./tires { Serial, Tire }

pub type Inspection { pub readonly axles: Axles, pub readonly spares: List<Tire> }
  // No tire is in two places.
  claim (mounted_tires(@axles) + @spares).all_distinct(tire => tire.serial)

pub data RepeatedSerial { serial: Serial }

pub RepeatedSerial is Shown {
  fn text(self) -> Text { "serial number {@serial} appears more than once" }
}

pub fn Inspection.new(take axles: Axles, take spares: List<Tire>) -> Inspection
    fails RepeatedSerial {
  claim succeeds == (mounted_tires(axles) + spares).all_distinct(tire => tire.serial)
  claim if fails RepeatedSerial(repeat) {
    is_repeated(repeat.serial, mounted_tires(axles) + spares)
  }

  claim if succeeds { result.axles == axles and result.spares == spares }

  if repeated_serial(mounted_tires(axles) + spares) is some(serial) {
    fail RepeatedSerial { serial }
  }

  Inspection { axles, spares }
}

// Says whether this very tire, with these measurements, is on the bus or among the spares.
pub fn Inspection.has(self, tire: Tire) -> Bool {
  claim result == (@spares.has(tire) or any axle in @axles { axle.tires.has(tire) })

  @spares.has(tire) or @axles.any(axle => axle.tires.has(tire))
}

data Sheet is Json { axles: Axles, spares: List<Tire> = [] }

// Reads an inspection from JSON. A misspelled field is an error, since the spares or a dual rating
// would otherwise be taken as left out.
pub fn read(source: [u8]) -> Inspection fails json.Error | RepeatedSerial {
  Sheet { axles, spares } = json.decode_strict<Sheet>(source) catch e { fail explained(e) }
  Inspection(axles, spares)
}

// Says what to enter for an axle that has no diameters, since a tire's field of the same name is
// just a number.
internal fn explained(take problem: json.Error) -> json.Error {
  if problem.path.split('.').list() is [.., owner, "diameter_mm"]
      and owner.starts_with("axles[")
      and "{problem.reason}" is "is needed" | "is null" {
    problem.reason = "needs the min and max diameter of the tires that the axle takes"
  }

  problem
}

pub fn mounted_tires(axles: [Axle]) -> List<Tire> {
  // No mounted tire is left out, so a serial number that's on two wheels is in the result twice.
  claim every serial: Serial {
    result.count(tire => tire.serial == serial) == axles.sum(
      axle => axle.tires.count(mounted => mounted is some(tire) and tire.serial == serial)
    )
  }

  axles.flat_map(axle => axle.tires.filter_map(mounted => mounted))
}

pub spec fn is_repeated(serial: Serial, tires: [Tire]) -> Bool {
  any i in 0..tires.size {
    any j in 0..i { tires[i].serial == serial and tires[j].serial == serial }
  }
}

// Returns a serial number that two of the tires have, if there is one.
pub fn repeated_serial(tires: [Tire]) -> Serial? {
  claim (result is none) == tires.all_distinct(tire => tire.serial)
  claim if result is some(serial) { is_repeated(serial, tires) }

  var seen = Set<Serial>()
  for index, tire in tires {
    invariant every serial: Serial {
      seen.has(serial) == any earlier in 0..index { tires[earlier].serial == serial }
    }

    if not seen.add(tire.serial) { return tire.serial }
  }

  none
}

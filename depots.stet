// Everything that was measured for a depot: its buses, and the one rack of spares that they share.

pub module

import json { Json }
import ./buses { Axle, Axles, Position }
import ./inspections { Inspection }
import ./tires { Serial, Tire }

// A bus's name is spelled as a serial number is, so that one bus can't be listed in two ways.
pub type Name { spelling: Serial }

pub Name is Shown, FromText {
  misfit = "must be a name, in ASCII letters, digits or punctuation"

  fn text(self) -> Text { "{@spelling}" }

  fn read(text: Str) -> Name? { Name { spelling: try Serial.read(text) } }
}

pub data Bus is Json { name: Name, axles: Axles }

// The most needed bus comes first.
pub type Buses = List<Bus> where it.size > 0, "needs at least one bus"

pub type Depot { pub readonly buses: Buses, pub readonly spares: List<Tire> }
  claim @buses.all_distinct(bus => bus.name)

  // No tire is in two places.
  claim every serial: Serial { times_in(@buses, @spares, serial) <= 1 }

spec fn times_in(buses: [Bus], spares: [Tire], serial: Serial) -> Int {
  buses.sum(bus => times_on(bus.axles, serial)) + spares.count(tire => tire.serial == serial)
}

spec fn times_on(axles: [Axle], serial: Serial) -> Int {
  axles.sum(axle => axle.tires.count(mounted => mounted is some(tire) and tire.serial == serial))
}

pub spec fn carries(axles: [Axle], serial: Serial) -> Bool {
  any axle in axles {
    any mounted in axle.tires { mounted is some(tire) and tire.serial == serial }
  }
}

// A serial number that's on one bus is on no other, and not in the rack.
pub proof fn has_one_owner(depot: Depot, bus: Size, serial: Serial) {
  require bus < depot.buses.size and carries(depot.buses[bus].axles, serial)

  claim every index, other in depot.buses { index == bus or not carries(other.axles, serial) }
  claim every spare in depot.spares { spare.serial != serial }

  // Each bus that carries it adds at least one to a count that's at most one.
  prove every other in depot.buses {
    times_on(other.axles, serial) >= Int(carries(other.axles, serial))
  }
}

// Where a tire is. `bus` and `index` count from 0.
pub type Place = on_bus(bus: Size, at: Position) | in_rack(index: Size)

pub Place is Shown {
  fn text(self) -> Text {
    match self {
      :on_bus(bus, at) => "buses[{bus}].axles[{at.axle}].tires[{at.wheel}]"
      :in_rack(index) => "spares[{index}]"
    }
  }
}

pub type Repeat =
  | name(name: Name, first: Size, again: Size)
  | serial(serial: Serial, first: Place, again: Place)

pub Repeat is Shown {
  fn text(self) -> Text {
    (what, first_path, path) = match self {
      :name(name, first, again) => ("name {name}", "buses[{first}]", "buses[{again}]")
      :serial(serial, first, again) => ("serial number {serial}", "{first}", "{again}")
    }

    "\"{path}\": {what} appears more than once, first at \"{first_path}\""
  }
}

pub fn Depot.new(take buses: Buses, take spares: List<Tire>) -> Depot fails Repeat {
  claim if buses.all_distinct(bus => bus.name)
      and every serial: Serial { times_in(buses, spares, serial) <= 1 } {
    succeeds
  }

  claim if succeeds { result.buses == buses and result.spares == spares }

  for again, bus in buses {
    if buses[..again].find_where(earlier => earlier.name == bus.name) is some(first) {
      fail Repeat.name(bus.name, first, again)
    }
  }

  if inspections.repeated_serial(all_tires(buses, spares)) is some(serial) {
    [first, again, ..] = places_of(serial, buses, spares) else panic("a repeat is in two places")
    fail Repeat.serial(serial, first, again)
  }

  Depot { buses, spares }
}

// Returns one of the buses by itself, with the whole rack as its spares.
pub fn Depot.inspection(self, bus: Size) -> Inspection {
  require bus < @buses.size

  claim result.axles == @buses[bus].axles and result.spares == @spares

  @inspection_with(bus, @spares)
}

// The same, with only some of the rack.
internal fn Depot.inspection_with(self, bus: Size, spares: [Tire]) -> Inspection {
  require bus < @buses.size

  claim result.axles == @buses[bus].axles and result.spares == spares

  Inspection(@buses[bus].axles, copy spares) catch _ { panic("a depot repeats no serial number") }
}

fn all_tires(buses: [Bus], spares: [Tire]) -> List<Tire> {
  // No tire is left out, so a serial number that's in two places is in the result twice.
  claim every serial: Serial {
    result.count(tire => tire.serial == serial) == times_in(buses, spares, serial)
  }

  buses.flat_map(bus => inspections.mounted_tires(bus.axles)) + spares
}

fn places_of(serial: Serial, buses: [Bus], spares: [Tire]) -> List<Place> {
  var places = List<Place>()
  for index, bus in buses {
    for axle in 0..bus.axles.size {
      for wheel, mounted in bus.axles[axle].tires {
        if mounted?.serial == serial { places.push(:on_bus(index, Position { axle, wheel })) }
      }
    }
  }

  for index, spare in spares {
    if spare.serial == serial { places.push(:in_rack(index)) }
  }

  places
}

data Sheet is Json { buses: Buses, spares: List<Tire> = [] }

// Reads a depot from JSON, as strictly as `inspections.read` does one bus.
pub fn read(source: [u8]) -> Depot fails json.Error | Repeat {
  Sheet { buses, spares } = json.decode_strict<Sheet>(source) catch e {
    fail inspections.explained(e)
  }

  Depot(buses, spares)
}

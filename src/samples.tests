// Sound equipment, for tests to start from.
import ./tires { Diameter, Grooves, Serial, Tire }

pub fn serial(text: Str) -> Serial { Serial.read(text) else panic("that's a serial number") }

pub fn tire(name: Str, grooves_mm: Grooves = [12, 12, 12], diameter_mm: Diameter = 1000) -> Tire {
  Tire {
    serial: serial(name),
    grooves_mm,
    diameter_mm,
    repairs: [],
    is_retread: false,
    single_rating_kg: 3500,
    dual_rating_kg: 3000,
  }
}

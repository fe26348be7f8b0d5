// A tire as a mechanic measured it, and what can be told from that without knowing where it is.

pub module

import json { Json }
import ./diagnosis

pub type Millimeters = Decimal(2)
pub type Depth = Millimeters where it >= 0
pub type Diameter = Millimeters where it > 0
pub type Kilograms = Int where it > 0

// Rating and Grooves have upper bounds that no bus tire is beyond, to catch a slip of the keyboard.
// The types above have none, since they're also for diameters, axle loads and the fleet's limits.
pub type Rating = Kilograms where it <= 10_000

// The depth of each groove, in order from one shoulder to the other.
pub type Grooves = List<Depth>
  where it.size > 0, "needs at least one groove",
    it.all(groove => groove <= 30), "needs every groove to be at most 30 mm"

// A plugged or patched hole in the tread, or a reinforced repair of the casing.
pub type Repair = puncture | section

// A serial number is kept in capitals and without spaces, so that a tire that was typed in two ways
// can't count as two tires.
pub type Serial { spelling: Text }

pub Serial is Shown, FromText {
  misfit = "must be a serial number, in ASCII letters, digits or punctuation"

  fn text(self) -> Text { @spelling }

  fn read(text: Str) -> Serial? {
    spelling = text.replace(" ", "").upper_ascii()
    if spelling.is_empty() or spelling.bytes.any(byte => byte is not '!'..='~') { return none }
    Serial { spelling }
  }
}

// Repairs and retreads have no defaults, since a forgotten one could put a tire where it's banned.
pub data Tire is Json {
  serial: Serial,
  grooves_mm: Grooves,
  diameter_mm: Diameter,
  repairs: List<Repair>,
  is_retread: Bool,
  single_rating_kg: Rating,
  dual_rating_kg: Kilograms?,  // A tire that has none isn't made to run in a pair.
}
  where (dual_rating_kg else 0) <= single_rating_kg,
    "dual_rating_kg must be at most single_rating_kg"

// No verdict or plan can rest on a measurement that no bus tire could have, however the Tire was
// made, and whether it's mounted or a spare.
claim every tire: Tire {
  (every groove in tire.grooves_mm { groove <= 30 })
    and tire.single_rating_kg <= 10_000
    and if tire.dual_rating_kg is some(dual) { dual <= tire.single_rating_kg }
}

// Returns the depth of the shallowest groove, which is the tread that the tire has left.
pub fn Tire.tread(self) -> Depth {
  claim @grooves_mm.has(result)
  claim every groove in @grooves_mm { result <= groove }

  @grooves_mm.min() else panic("a tire has a groove")
}

// Returns how much deeper the deepest groove is than the shallowest.
pub fn Tire.groove_gap(self) -> Depth {
  claim @grooves_mm.has(@tread() + result)
  claim every groove in @grooves_mm { groove <= @tread() + result }

  deepest = @grooves_mm.max() else panic("a tire has a groove")
  deepest - @tread()
}

// The measurements in which neighboring tires have to match.
pub type Measure = diameter | tread

pub fn Tire.measured(self, measure: Measure) -> Depth {
  match measure {
    :diameter => @diameter_mm
    :tread => @tread()
  }
}

pub fn Tire.gap_to(self, other: Tire, measure: Measure) -> Depth {
  (@measured(measure) - other.measured(measure)).abs()
}

// The part of the tread that has worn fastest.
pub type Wear = center | both_shoulders | one_shoulder | irregular

// Returns none if the grooves are within `allowed_gap` of each other.
pub fn Tire.uneven_wear(self, allowed_gap: Depth) -> Wear? {
  claim (result is none) == (@groove_gap() <= allowed_gap)
  claim if result is some(wear) { wear == diagnosis.wear_of(self) }
  claim if result is some(wear) { diagnosis.grooves_show(wear, @grooves_mm) }

  gap = @groove_gap()
  if gap <= allowed_gap { return none }

  // A groove is worn if it's nearer to the shallowest than to the deepest.
  shallowest = @tread()
  deepest = shallowest + gap
  var worn_bands = @grooves_mm.map(groove => groove - shallowest < deepest - groove)
  spec worn = worn_bands
  proof bands_alternate(worn)
  proof count_same(
    range_list(1, worn.size),
    i => worn[i - 1] != worn[i],
    i => diagnosis.is_worn(@grooves_mm[i - 1], self) != diagnosis.is_worn(@grooves_mm[i], self),
  )

  // Inflation wears a tread around its middle, which is one groove or lies between two.
  middle = [worn_bands[(worn_bands.size - 1) / 2], worn_bands[worn_bands.size / 2]]
  worn_bands.dedup()
  match worn_bands {
    [false, true, false] if middle.has(true) => :center
    [true, false, true] if middle.has(false) => :both_shoulders
    [_, _] => :one_shoulder
    else => :irregular
  }
}

// There's one more band than there are edges between bands.
proof fn bands_alternate(worn: [Bool]) {
  require worn.size > 0

  spec bands = worn.deduped()

  claim bands.size == 1 + range_list(1, worn.size).count(i => worn[i - 1] != worn[i])
  claim bands[0] == worn[0] and bands[bands.size - 1] == worn[worn.size - 1]
  claim every i in 1..bands.size { bands[i - 1] != bands[i] }

  if worn.size > 1 { bands_alternate(worn[..worn.size - 1]) }
}

import ./buses { DiameterRange }
import ./samples { axle, serial, tire }
import ./tires { Millimeters }

test "a tire can't be in two places" {
  front = axle(:steer, [tire("A"), tire("B")])
  expect Inspection([front], [tire("C")]).spares == [tire("C")]
  expect Inspection([front], [tire("b")]) fails RepeatedSerial { serial: serial("B") }
  expect Inspection([front], [tire("C"), tire("C")]) fails RepeatedSerial { .. }
  expect Inspection([front, axle(:drive, [none, tire("A")])], []) fails RepeatedSerial { .. }
}

const sheet = """
  \{"axles": [\{"role": "steer", "wheels": "single", "load_kg": 6000,
    "diameter_mm": \{"min": 970, "max": 1020}, "tires": [null, \{
    "serial": "a", "grooves_mm": [12, 12.0, 12.00], "diameter_mm": 1000, "repairs": [],
    "is_retread": false, "single_rating_kg": 3500, "dual_rating_kg": 3000
  }]}]}
  """

test "an inspection is read from JSON" {
  diameter_mm = DiameterRange { min: 970, max: 1020 }
  expect read(sheet) == Inspection([Axle { ..axle(:steer, [none, tire("A")]), diameter_mm }], [])
}

fn complaint(right: Str, wrong: Str) -> Text {
  _ = read(sheet.replace(right, wrong)) catch e { return "{e}" }
  "accepted"
}

test "a slip in the entry is refused, with its place" {
  expect complaint("steer", "drive") == `"axles": must begin with an axle whose role is steer`
  expect complaint(`"single"`, `"dual"`)
    == `"axles[0]": needs 2 tires if its wheels are single, and 4 if they're dual`
  expect complaint("12, 12.0, 12.00", "")
    == `"axles[0].tires[1].grooves_mm": needs at least one groove`
  expect complaint("12.00", "-1") == `"axles[0].tires[1].grooves_mm[2]": must be at least 0`
  expect complaint("12.00", "3.199")
    == `"axles[0].tires[1].grooves_mm[2]": must have at most 2 digits after the point`
  expect complaint("6000", "0") == `"axles[0].load_kg": must be at least 1`
  expect complaint(`"a"`, `" "`)
    == `"axles[0].tires[1].serial": must be a serial number, in ASCII letters, digits or punctuation`
  expect complaint(`"is_retread": false,`, "") == `"axles[0].tires[1].is_retread": is needed`
  expect complaint(`"repairs": [],`, "") == `"axles[0].tires[1].repairs": is needed`
  expect complaint(`"repairs": []`, `"repairs": ["section"], "repairs": []`)
    == `"axles[0].tires[1].repairs": appears twice`
  expect complaint("dual_rating_kg", "dual_rating").contains("dual_rating isn't allowed here")
}

test "an axle's diameters need both ends, in order" {
  expect complaint(`"min": 970, `, "") == `"axles[0].diameter_mm.min": is needed`
  expect complaint(`, "max": 1020`, "") == `"axles[0].diameter_mm.max": is needed`
  expect complaint("970", "1021") == `"axles[0].diameter_mm": min is above max`
}

test "a tire that has no diameter isn't asked for a range" {
  expect complaint(`"diameter_mm": 1000,`, "") == `"axles[0].tires[1].diameter_mm": is needed`
  expect complaint(`{"axles"`, `{"spares": [{"diameter_mm": null}], "axles"`)
    == `"spares[0].diameter_mm": is null`
}

// Each measurement is at its bound, just to either side of it, or far from it.
test "a tire is accepted, as entered, exactly when it's within the bounds" {
  groove: Millimeters = each(0, 29.99, 30, 30.01, 310)
  single = each(2, 9999, 10_000, 10_001, 28_000)
  dual: Int? = each(none, 1, single - 1, single, single + 1, 10 * single)
  var grooves: List<Millimeters> = [9, 9]
  grooves.insert(each(0..3), groove)

  entry = """
    \{"serial": "X", "grooves_mm": {json.encode(grooves)}, "diameter_mm": 1000, "repairs": [],
      "is_retread": false, "single_rating_kg": {single}, "dual_rating_kg": {json.encode(dual)}}
    """
  is_possible = groove <= 30 and single <= 10_000 and (dual else 0) <= single
  for (place, source) in [
    ("axles[0].tires[0]", sheet.replace("null", entry)),
    ("spares[0]", sheet.replace(`"axles"`, `"spares": [` + entry + `], "axles"`)),
  ] {
    inspection = read(source) catch e {
      expect not is_possible and "{e}".contains(place)
      continue
    }

    expect is_possible
    expect (mounted_tires(inspection.axles) + inspection.spares).any(found => {
      found.grooves_mm == grooves
        and found.single_rating_kg == single
        and found.dual_rating_kg == dual
    })
  }
}

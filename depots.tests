import ./samples { axle, bus, tire }

const red = bus("RED", [axle(:steer, [none, tire("R2")]), axle(:drive, [tire("R3"), tire("R4")])])
const blue = bus("BLUE", [axle(:steer, [tire("B1"), tire("B2")])])

fn sheet() -> Text {
  json.encode(Sheet { buses: [red, blue], spares: [tire("S1"), tire("S2")] })
}

test "a depot is read from JSON, and its spares are optional" {
  expect read(sheet()) == Depot([red, blue], [tire("S1"), tire("S2")])
  expect read("\{\"buses\": {json.encode([blue])}}") == Depot([blue], [])
}

test "a name is spelled as a serial number is, and may be the same as one" {
  expect "{read(sheet().replace("BLUE", " r 2")).buses[1].name}" == "R2"
}

test "a bus by itself has the whole rack" {
  expect read(sheet()).inspection(1) == Inspection(blue.axles, [tire("S1"), tire("S2")])
}

fn complaint(right: Str, wrong: Str) -> Text {
  _ = read(sheet().replace(right, wrong)) catch e { return "{e}" }
  "accepted"
}

test "a repeated name is refused, with both places" {
  expect complaint("BLUE", "R ed")
    == `"buses[1]": name RED appears more than once, first at "buses[0]"`
}

test "a serial number that's in any two places is refused, with both" {
  places = [
    ("R2", "buses[0].axles[0].tires[1]"),
    ("R3", "buses[0].axles[1].tires[0]"),
    ("R4", "buses[0].axles[1].tires[1]"),
    ("B1", "buses[1].axles[0].tires[0]"),
    ("S1", "spares[0]"),
    ("S2", "spares[1]"),
  ]

  for index, (replaced, again) in places {
    for (serial, first) in places[..index] {
      expect complaint(replaced, serial.lower_ascii())
        == "\"{again}\": serial number {serial} appears more than once, first at \"{first}\""
    }
  }
}

test "a slip in a depot is refused, with its place" {
  expect complaint(`"name":"BLUE",`, "") == `"buses[1].name": is needed`
  expect complaint("BLUE", each(" ", "blå"))
    == `"buses[1].name": must be a name, in ASCII letters, digits or punctuation`
  own_spares = complaint(`"BLUE",`, `"BLUE","spares":[],`)
  expect own_spares.starts_with(`"buses[1]": `) and own_spares.ends_with("isn't allowed here")
  expect complaint(json.encode([red, blue]), "[]") == `"buses": needs at least one bus`
  expect complaint("steer", "drive")
    == `"buses[0].axles": must begin with an axle whose role is steer`
  expect complaint(json.encode(samples.any_diameter), "null")
    == `"buses[0].axles[0].diameter_mm": `
      + "needs the min and max diameter of the tires that the axle takes"
  expect complaint(`"diameter_mm":1000.00,`, "")
    == `"buses[0].axles[0].tires[1].diameter_mm": is needed`
}

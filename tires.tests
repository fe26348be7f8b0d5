import ./samples { serial, tire }

test "the tread is the shallowest groove, wherever that is" {
  expect tire("A", each([2.5, 9, 9], [9, 2.5, 9], [9, 9, 2.5], [2.5])).tread() == 2.5
}

test "wear is even up to the allowed gap" {
  expect tire("A", [8, 10, 9]).uneven_wear(2) is none
  expect tire("A", [7.99, 10, 9]).uneven_wear(2) == :one_shoulder
  expect tire("A", [8]).uneven_wear(0) is none
}

test "each pattern of wear is recognized" {
  expect tire("A", each([10, 6, 10], [10, 6, 7, 9.5], [10, 9, 6, 9, 10])).uneven_wear(2) == :center
  expect tire("A", each([6, 10, 6], [6, 10, 9, 7])).uneven_wear(2) == :both_shoulders
  expect tire("A", each([6, 10], [10, 9, 7, 6], [6, 8, 10])).uneven_wear(2) == :one_shoulder
  expect tire("A", each([6, 10, 6, 10], [10, 6, 10, 6, 10])).uneven_wear(2) == :irregular
}

test "a band that misses the middle of the tread is irregular wear" {
  expect tire("A", each([10, 6, 10, 10, 10], [10, 10, 10, 10, 6, 10])).uneven_wear(2) == :irregular
  expect tire("A", each([7, 10, 6, 6, 7], [6, 6, 6, 6, 10, 6])).uneven_wear(2) == :irregular
}

test "of an even number of grooves, either middle one will do" {
  expect tire("A", each([10, 6, 8, 10], [10, 10, 10, 6, 6, 10])).uneven_wear(2) == :center
  expect tire("A", each([6, 10, 7, 6], [6, 6, 6, 10, 10, 6])).uneven_wear(2) == :both_shoulders
}

test "a tire that's turned around has the same wear" (grooves: Grooves, allowed_gap: Depth) {
  expect tire("A", grooves).uneven_wear(allowed_gap)
    == tire("A", grooves.reversed()).uneven_wear(allowed_gap)
}

test "case and spaces don't make another serial number" {
  expect serial(" dot 4b-17 ") == serial("DOT4B-17")
  expect serial("1-23") != serial("12-3")
  expect Serial.read(each("", "  ", "A\tB", "A\u{a0}B", "А1")) is none
}

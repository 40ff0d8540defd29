test "a form's spot is read back from its text" (position: Meters, gain_then: Meters) {
  spot = Spot(position, gain_then)
  expect Spot.read("{spot}") == spot
}

test "any spot is read back from a call" (spot: Spot) {
  expect json.decode<Spot>(json.encode(spot)) == spot
}

test "in a form, a plain number is from where the left boundary first was" {
  expect Spot.read("6") == Spot(6, 0)
  expect Spot.read("6 (") is none and Spot.read("six") is none
}

test "in a call, a plain number is from no boundary" {
  expect json.decode<Spot>(each("6", `"6.00"`)) == Spot.bare(6)
  expect json.encode(Spot(6, 0)) == `"6.00 (+0.00 on the left)"`
}

test "no spot is too far away to be refused" {
  far = Meters.units(Int.max_value())
  expect Spot(far, 0).position_after(1) is none
  expect Spot(0, -far).position_after(1) is none
}

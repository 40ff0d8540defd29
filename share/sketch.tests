test "a form's spot is read back from its text" (position: Meters, left_gain: Meters) {
  spot = Spot { position, left_gain }
  expect Spot.read("{spot}") == spot
}

test "any spot is read back from a call" (spot: Spot) {
  expect json.decode<Spot>(json.encode(spot)) == spot
}

test "in a form, a plain number is from where the left boundary first was" {
  expect Spot.read("6") == Spot { position: 6, left_gain: 0 }
  expect Spot.read("6 (") is none and Spot.read("six") is none
}

test "in a call, a plain number is from no boundary" {
  expect json.decode<Spot>(each("6", `"6.00"`)) == Spot { position: 6, left_gain: none }
  expect json.encode(Spot { position: 6, left_gain: 0 }) == `"6.00 (+0.00 on the left)"`
}

test "no spot is too far away to be refused" {
  far = Meters.units(Int.max_value())
  expect Spot { position: far, left_gain: 0 }.position_after(1) is none
  expect Spot { position: 0, left_gain: -far }.position_after(1) is none
}

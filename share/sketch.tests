test "a spot is read back from its text" (spot: Spot) { expect Spot.read("{spot}") == spot }

test "a plain number is from where the left boundary first was" {
  expect Spot.read("6") == Spot { position: 6, left_gain: 0 }
  expect Spot.read("6 (") is none and Spot.read("six") is none
}

test "no spot is too far away to be refused" {
  far = Meters.units(Int.max_value())
  expect Spot { position: far, left_gain: 0 }.position_after(1) is none
  expect Spot { position: 0, left_gain: -far }.position_after(1) is none
}

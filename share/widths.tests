test "each side's gain or loss is given, with an odd centimeter on the right" {
  (side, centimeters, words) = each(
    (Side.right, 1400, "The left doesn't change, and the right gains 2.00 m."),
    (Side.left, 1400, "The left gains 2.00 m, and the right doesn't change."),
    (Side.left, 610, "The left loses 5.90 m, and the right doesn't change."),
    (Side.both, 1400, "The left gains 1.00 m, and the right gains 1.00 m."),
    (Side.both, 1205, "The left gains 0.02 m, and the right gains 0.03 m."),
    (Side.both, 1195, "The left loses 0.02 m, and the right loses 0.03 m."),
    (Side.both, 1199, "The left doesn't change, and the right loses 0.01 m."),
  )
  expect side.gains(12, Meters.units(centimeters)).in_words(:present) == words
}

test "a change is undone by going back on the same side" (
  side: Side,
  first: StreetWidth,
  second: StreetWidth,
) {
  (there, back) = (side.gains(first, second), side.gains(second, first))
  expect there.left == -back.left and there.right == -back.right
}

// Where a street gains or loses its ground when its width changes.
import ./measures { Meters }
import ./street { StreetWidth }

pub table Side | label: Str {
  right        | "On the right"
  left         | "On the left"
  both         | "Half on each side"
}

// A loss is negative.
pub data Gains { left: Meters, right: Meters }

pub fn Side.gains(self, old_width: StreetWidth, new_width: StreetWidth) -> Gains {
  claim old_width + result.left + result.right == new_width
  claim match self {
    :right => result.left == 0
    :left => result.right == 0
    :both => 0 <= result.right.units.abs() - result.left.units.abs() <= 1
  }

  // Neither side loses ground as the other gains it, so the same width moves neither boundary.
  claim (result.left >= 0 and result.right >= 0) or (result.left <= 0 and result.right <= 0)

  change = new_width - old_width
  left: Meters = match self {
    :right => 0
    :left => change
    :both => change.div(2, :down)
  }

  Gains { left, right: change - left }
}

pub type Tense = present | past

// As in "The left gains 2.00 m, and the right doesn't change."
pub fn Gains.in_words(self, tense: Tense) -> Text {
  "The left {gain_in_words(@left, tense)}, and the right {gain_in_words(@right, tense)}."
}

fn gain_in_words(gain: Meters, tense: Tense) -> Text {
  (gains, loses, stays) = verbs(tense)
  if gain > 0 { "{gains} {gain} m" } else if gain < 0 { "{loses} {-gain} m" } else { stays }
}

table verbs(tense: Tense) -> (Str, Str, Str) {
  :present => ("gains", "loses", "doesn't change")
  :past    => ("gained", "lost", "didn't change")
}

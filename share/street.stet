// What the chief engineer says about a street.
import ./measures { Meters }

pub table Ground | label: Str {
  sand           | "Loose sand"
  gravel         | "Firm gravel"
  rock           | "Limestone"
}

pub type StreetName = Text
  where not it.is_blank() and it.char_count() <= 80, "Enter a name of up to 80 characters."

pub type StreetWidth = Meters where 4 <= it <= 60, "Enter a width from 4 to 60 m."
pub type SidewalkWidth = Meters where 0 <= it <= 15, "Enter a width from 0 to 15 m."

// `width` runs from one boundary to the other, and includes a `sidewalk` on each side.
pub data Street { name: StreetName, width: StreetWidth, sidewalk: SidewalkWidth, ground: Ground }
  where sidewalk * 2 <= width, "The two sidewalks are wider than the street."

// The kinds of service that share a street. `letter` begins the tag of each line, as in W1.
pub table Service | label: Str  | letter: Str {
  water           | "Water"     | "W"
  sewer           | "Sewer"     | "S"
  power           | "Power"     | "P"
  telephone       | "Telephone" | "T"
}

pub fn Service.tag(self, number: Int) -> Text { "{@letter}{number}" }

// A plan as an engineer's form holds it and sends it. The street's left boundary may move while a
// form is open, or kept on a device, or on its way, so its position says where it's measured from.
import time { Date }
import ./line { Depth, Diameter, LineName, Plan, Position, Walls, WorkDays }
import ./measures { Meters }

// A position from when the street had gained `left_gain` on the left.
pub data Spot { position: Meters, left_gain: Meters }

// Its position once the street has gained this much in all. It's none if that's too far to count.
pub fn Spot.position_after(self, left_gain: Meters) -> Meters? {
  @position.checked_add(try left_gain.checked_sub(@left_gain))
}

// A form takes a text whole, so it never joins one person's position to another's boundary. It
// quotes this when it asks whose position to keep, as in "8.00 (+2.00 on the left)".
pub Spot is Shown, FromText {
  is_number = true

  fn text(self) -> Text {
    sign = if @left_gain > 0 { "+" } else { "" }
    if @left_gain == 0 { "{@position}" } else { "{@position} ({sign}{@left_gain} on the left)" }
  }

  fn read(text: Str) -> Spot? {
    (number, rest) = text.cut_text(" (")
    gain = if rest is some(words) { try words.strip_suffix(" on the left)") } else { "0" }
    Spot { position: try Meters.read(number), left_gain: try Meters.read(gain) }
  }
}

pub data Sketch {
  name: LineName,
  position: Spot,
  depth: Depth,
  size: Diameter,
  walls: Walls,
  date: Date,
  work_days: WorkDays = 1,
}

pub fn Sketch.new(plan: Plan, left_gain: Meters) -> Sketch {
  Plan { name, position, depth, size, walls, date, work_days } = plan
  Sketch { name, position: Spot { position, left_gain }, depth, size, walls, date, work_days }
}

// The plan in a street that has now gained `left_gain`. It's none if that's no position in any
// street.
pub fn Sketch.plan(self, left_gain: Meters) -> Plan? {
  spec centimeters = @position.position.units + left_gain.units - @position.left_gain.units
  claim if result is some(plan) { plan.position.units == centimeters }

  Sketch { name, position: spot, depth, size, walls, date, work_days } = self
  position = try Position.of(try spot.position_after(left_gain))
  Plan { name, position, depth, size, walls, date, work_days }
}

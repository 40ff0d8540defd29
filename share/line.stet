// A pipe or a cable.
import time { Date }
import ./days { Days }
import ./geometry { Circle }
import ./measures { Meters, rounded_up, ticks }
import ./services { Service }
import ./street { Street }

pub type LineName = Text
  where not it.is_blank() and it.char_count() <= 60, "Say what it is, in up to 60 characters."

const least_depth: Meters = 0.1
const most_depth: Meters = 12

pub type Position = Meters where 0 <= it <= 60, "Enter a position inside the street."
pub type Depth = Meters where least_depth <= it <= most_depth, "Enter a depth from 0.1 to 12 m."
pub type Diameter = Int where 10 <= it <= 3_000, "Enter a size from 10 to 3,000 mm."
pub type WorkDays = Int where 1 <= it <= 365, "Enter a whole number of days from 1 to 365."

pub table Walls | label: Str {
  sloped        | "Sloped"
  shored        | "Shored"
}

// What an engineer decides about a line.
pub data Plan {
  name: LineName,
  position: Position,  // from the street's left boundary to the line's center
  depth: Depth,        // from the surface to the line's top
  size: Diameter,      // outside, in millimeters
  walls: Walls,
  date: Date,
  work_days: WorkDays = 1,  // of which `date` is the last
}

// This is a day number and not a Date, so that counting back can't fall off the calendar.
pub fn Plan.first_day(self) -> Int { Int(@date.day_number()) - @work_days + 1 }

// A diameter in millimeters is a radius in ticks.
pub fn Plan.circle(self) -> Circle {
  Circle { x: ticks(@position), y: ticks(@depth) + @size, radius: @size }
}

pub fn Plan.fits_in(self, street: Street) -> Bool {
  @size <= ticks(@position) <= ticks(street.width) - @size
}

// The same place in the ground, once the street has gained this much on the left. It's none if
// that's no position in any street.
pub fn Plan.remeasured(self, gain: Meters) -> Plan? {
  Plan { ..self, position: try Position.of(@position + gain) }
}

// Moves the line as far as it can go without leaving the street.
pub fn Plan.moved_in(self, street: Street, right: Meters, down: Meters) -> Plan {
  claim result.fits_in(street)

  radius = rounded_up(@size)
  Plan {
    ..self,
    position: (@position + right).clamp(radius, street.width - radius),
    depth: (@depth + down).clamp(least_depth, most_depth),
  }
}

// No day before this is recorded or vouched for, though an older row may have one.
pub const earliest_day = Date { year: 1900, month: 1, day: 1 }

// `is_vouched_for` says that the chief has confirmed or corrected the day.
pub data Laying { day: Date, recorded_at: Moment, is_vouched_for: Bool = false }

// `number` counts the street's lines of this service.
pub data Line {
  key id: Text,
  service: Service,
  number: Int,
  engineer_id: Text,
  engineer: Text,
  plan: Plan,
  laid: Laying?,
}

pub fn next_number(lines: [Line], service: Service) -> Int {
  claim every line in lines {
    if line.service == service { line.number < result }
  }

  claim result == 1 or any line in lines { line.service == service and line.number == result - 1 }

  (lines.filter(it => it.service == service).map(it => it.number).max() else 0) + 1
}

pub fn Line.tag(self) -> Text { @service.tag(@number) }
pub fn Line.is_laid(self) -> Bool { @laid is not none }
pub fn Line.is_overdue(self, today: Date) -> Bool { @laid is none and @plan.date < today }

// When the line went into the ground, or will. One that's overdue can't be laid before today.
pub fn Line.day(self, today: Date) -> Date {
  if @laid is some(laying) { laying.day } else if @plan.date < today { today } else { @plan.date }
}

// The days on which a planned line's trench is open. An overdue one's run on to today.
pub fn Line.days(self, today: Date) -> Days {
  Days { first: @plan.first_day(), last: @day(today).day_number() }
}

// Whether this line is in the ground before work on the other begins. A laid line comes before
// every planned one, whatever their dates say.
pub fn Line.comes_before(self, other: Line, today: Date) -> Bool {
  mine = @laid else return other.laid is none and @day(today).day_number() < other.plan.first_day()
  theirs = other.laid else return true
  mine.day < theirs.day or (mine.day == theirs.day and mine.recorded_at < theirs.recorded_at)
}

// Whether this line only comes first by its engineer's word, given once the other was recorded.
pub fn Line.is_backdated_before(self, other: Line) -> Bool {
  (mine, theirs) = (@laid else return false, other.laid else return false)
  mine.day < theirs.day and mine.recorded_at > theirs.recorded_at and not mine.is_vouched_for
}

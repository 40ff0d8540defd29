// A plan as an engineer's form holds it and sends it. The street's left boundary may move while a
// form is open, or kept on a device, or on its way, so its position says where it's measured from.
import format
import json { Json }
import time { Date }
import ./line { Depth, Diameter, LineName, Plan, Position, Walls, WorkDays }
import ./measures { Meters }
import ./section { Section }

// A position from when the street had gained `left_gain` on the left. That's none if it came as a
// bare number, as from a page that's older than boundaries that move.
pub data Spot { position: Meters, left_gain: Meters? }

// Whether there's no telling where it is, once the street has gained this much in all.
pub fn Spot.is_ambiguous(self, left_gain: Meters) -> Bool { @left_gain is none and left_gain != 0 }

// Its position once the street has gained this much. It's none if that's ambiguous, or too far to
// count.
pub fn Spot.position_after(self, left_gain: Meters) -> Meters? {
  if @is_ambiguous(left_gain) { return none }
  @position.checked_add(try left_gain.checked_sub(@left_gain else 0))
}

// Whether it's known to be the same ground as this position, in a street that has gained this much.
pub spec fn Spot.is_at(self, position: Meters, left_gain: Meters) -> Bool {
  match @left_gain {
    some(gain) => @position.units - gain.units == position.units - left_gain.units
    none => @position == position and left_gain == 0
  }
}

// As in "8.00 (+2.00 on the left)".
fn Spot.in_full(self) -> Text {
  gain = @left_gain else return "{@position}"
  "{@position} ({if gain >= 0 { "+" } else { "" }}{gain} on the left)"
}

fn read_in_full(text: Str) -> Spot? {
  (number, rest) = text.cut_text(" (")
  position = try Meters.read(number)
  words = rest else return Spot { position, left_gain: none }
  Spot { position, left_gain: try Meters.read(try words.strip_suffix(" on the left)")) }
}

// A form takes a text whole, so it never joins one person's position to another's boundary. It
// quotes this when it asks whose position to keep, and keeps it on the device. A form always knows
// its boundary, so here a number by itself is from the first one.
pub Spot is Shown, FromText {
  fn text(self) -> Text {
    if @left_gain == 0 { "{@position}" } else { @in_full() }
  }

  fn read(text: Str) -> Spot? {
    spot = try read_in_full(text)
    Spot { ..spot, left_gain: spot.left_gain else 0 }
  }
}

// The server can't tell who wrote a number by itself, so a call names even the first boundary.
pub Spot is Json {
  fn put_to(self, edit out: json.Out, _: format.Levels) { out.put_text(@in_full()) }

  fn get_from<I: format.Reader of json.In>(edit input: I, _: format.Levels) -> Spot? {
    input.read_or_unfit(read_in_full(try input.digits()), "must be a position")
  }
}

pub data Sketch {
  name: LineName,
  position: Spot,
  depth: Depth,
  size: Diameter,
  walls: Walls,
  date: Date,
  work_days: WorkDays = 1,
}

pub fn Sketch.new(plan: Plan, left_gain: Meters?) -> Sketch {
  Plan { name, position, depth, size, walls, date, work_days } = plan
  Sketch { name, position: Spot { position, left_gain }, depth, size, walls, date, work_days }
}

// The plan in a street that has now gained `left_gain`. It's none if that's ambiguous, or no
// position in any street.
pub fn Sketch.plan(self, left_gain: Meters) -> Plan? {
  claim if result is some(plan) { @position.is_at(plan.position, left_gain) }

  Sketch { name, position: spot, depth, size, walls, date, work_days } = self
  position = try Position.of(try spot.position_after(left_gain))
  Plan { name, position, depth, size, walls, date, work_days }
}

// Where a drag takes a plan, if the street was `then` when it began, and is `now`. Ground that's
// been gained can be dragged onto, but ground that's been lost doesn't push the line aside.
pub fn dragged(plan: Plan, then: Section, now: Section, right: Meters, down: Meters) -> Sketch {
  claim if plan.remeasured(right) is some(wanted) and wanted.fits_in(then.street) {
    result.position.is_at(wanted.position, then.left_gain)
  }

  gain = now.left_gain - then.left_gain
  has_lost_nothing = 0 <= gain <= now.street.width - then.street.width
  if has_lost_nothing and plan.remeasured(gain) is some(remeasured) {
    return Sketch(remeasured.moved_in(now.street, right, down), now.left_gain)
  }

  Sketch(plan.moved_in(then.street, right, down), then.left_gain)
}

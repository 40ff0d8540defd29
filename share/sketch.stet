// A plan as an engineer's form holds it and sends it.
import time { Date }
import ./line { Depth, Diameter, LineName, Plan, Position, Walls, WorkDays }
import ./measures { Meters }
import ./section { Section }
import ./spot { Spot }

// This is a Plan but for its position. A Plan is what's saved and checked, and its position is
// changed for it when the left boundary moves. Nothing can do that for a form or a call, so here
// the position says which boundary it's from.
//
// The fields are listed again, and aren't a Plan inside a Sketch, since calls and the forms that
// are kept on devices have them in just this shape. The two conversions name every field, so a new
// one won't compile until it's in both types.
pub data Sketch {
  name: LineName,
  position: Spot,
  depth: Depth,
  size: Diameter,
  walls: Walls,
  date: Date,
  work_days: WorkDays = 1,
}

pub fn Sketch.new(plan: Plan, left_gain: Meters) -> Sketch {
  Plan { name, position, depth, size, walls, date, work_days } = plan
  Sketch { name, position: Spot(position, left_gain), depth, size, walls, date, work_days }
}

// The plan, measured from where the left boundary now is. It's none for a bare number, and for no
// position in any street.
pub fn Sketch.plan(self, gain_now: Meters) -> Plan? {
  claim if result is some(plan) { @position.is_at(plan.position, gain_now) }

  Sketch { name, position: spot, depth, size, walls, date, work_days } = self
  position = try Position.of(try spot.position_after(gain_now))
  Plan { name, position, depth, size, walls, date, work_days }
}

// Where a drag takes a plan, if the street was `then` when it began, and is `now`. Ground that's
// been gained can be dragged onto, but ground that's been lost doesn't push the line aside.
pub fn dragged(plan: Plan, then: Section, now: Section, right: Meters, down: Meters) -> Sketch {
  claim if plan.remeasured(right) is some(wanted) and wanted.fits_in(then.street) {
    result.position.is_at(wanted.position, then.left_gain)
  }

  gain = now.left_gain - then.left_gain
  has_lost_nothing = 0 <= gain <= now.street.width - then.street.width
  if has_lost_nothing and plan.remeasured(gain) is some(remeasured) {
    return Sketch(remeasured.moved_in(now.street, right, down), now.left_gain)
  }

  Sketch(plan.moved_in(then.street, right, down), then.left_gain)
}

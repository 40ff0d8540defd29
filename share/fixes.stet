// Ways for an engineer to clear all of a line's clashes, each by changing one thing about it.
import time
import ./clashes
import ./line { Line, Plan, Position }
import ./measures { Meters }
import ./section { Section }

pub type Change = date | walls | position
pub data Fix { change: Change, plan: Plan }

// The searches propose, and `is_clear` decides.
pub fn find(section: Section, line: Line) -> List<Fix> {
  claim every fix in result { is_harmless(section, Line { ..line, plan: fix.plan }) }
  claim every fix in result { fix.changes_only_what_it_says(line.plan) }
  claim every fix in result {
    fix.change is not :date or leaves_time(fix.plan, section.today)
  }

  if clashes.against(section, line, section.lines).is_empty() { return [] }
  var proposed = List<Fix>()
  if nearest_date(section, line) is some(plan) { proposed.push(Fix { change: :date, plan }) }
  proposed.push(Fix { change: :walls, plan: Plan { ..line.plan, walls: :shored } })
  if nearest_position(section, line) is some(plan) {
    proposed.push(Fix { change: :position, plan })
  }

  proposed.filter(fix => is_clear(section, line, fix.plan))
}

spec fn is_harmless(section: Section, line: Line) -> Bool {
  line.plan.fits_in(section.street) and every other in section.lines {
    other.id == line.id
      or not (section.are_too_close(line, other)
        or section.uncovers(line, other)
        or section.uncovers(other, line)
        or section.are_open_together(line, other))
  }
}

// Pressing a suggestion's button mustn't quietly change anything else.
spec fn Fix.changes_only_what_it_says(self, was: Plan) -> Bool {
  match @change {
    :date => @plan == Plan { ..was, date: @plan.date }
    :walls => @plan == Plan { ..was, walls: :shored }
    :position => @plan == Plan { ..was, position: @plan.position }
  }
}

// Work that begins today can be done by the laying date.
spec fn leaves_time(plan: Plan, today: time.Date) -> Bool {
  time.days_between(today, plan.date) + 1 >= plan.work_days
}

fn is_clear(section: Section, line: Line, plan: Plan) -> Bool {
  claim if result { is_harmless(section, Line { ..line, plan }) }

  plan.fits_in(section.street)
    and clashes.against(section, Line { ..line, plan }, section.lines).is_empty()
}

// At the nearest date that works, the line's days always end just before some other line's, or
// begin just after.
fn nearest_date(section: Section, line: Line) -> Plan? {
  claim if result is some(plan) {
    plan == Plan { ..line.plan, date: plan.date } and leaves_time(plan, section.today)
  }

  var plans = List<Plan>()
  for other in section.lines {
    for step in [-Int(other.plan.work_days), Int(line.plan.work_days)] {
      date = other.day(section.today).plus_days(step) else continue
      plan = Plan { ..line.plan, date }
      has_time = plan.first_day() >= section.today.day_number()
      if has_time and is_clear(section, line, plan) { plans.push(plan) }
    }
  }

  plans.min_by(plan => time.days_between(line.plan.date, plan.date).abs())
}

// Looks both ways in steps of 5 cm, and passes over places where the trench would leave the street.
fn nearest_position(section: Section, line: Line) -> Plan? {
  claim if result is some(plan) { plan == Plan { ..line.plan, position: plan.position } }

  for centimeters in 5..section.street.width.units by 5 {
    for step in [-centimeters, centimeters] {
      position = Position.of(line.plan.position + Meters.units(step)) else continue
      plan = Plan { ..line.plan, position }
      if section.trench_size(plan).overrun == 0 and is_clear(section, line, plan) { return plan }
    }
  }

  none
}

// What engineers do to their own lines.
import calls { Edit, Seen }
import time { Date }
import server/backend { Tx, User }
import server/private_rows { Private }
import ../share/line { Laying, Plan, next_number }
import ../share/sketch { Sketch }
import ./access { Viewer }
import ./bare_numbers
import ./calendar
import ./diary { plan_facts }
import ./laying_days
import ./state { SavedLine, State }

// With more than this, a drawing has no room for their tags.
const most_lines = 40

// Returns the new line's id. Its service is always the engineer's own.
export mutation place(_: User, edit db: State, edit tx: Tx, street_id: Text, plan: Sketch) -> Text {
  (engineer, service) = access.engineer(tx)
  placed = fitted(db, engineer, street_id, plan)
  check_not_past(placed.date, tx.now)
  if db.lines.count_under(street_id) >= most_lines {
    fail calls.invalid("A street can't hold more than {most_lines} lines.")
  }

  number = next_number(access.lines_in(db, engineer, street_id), service)
  id = tx.new_id()
  db.lines.insert((street_id, id), Private(engineer.id, SavedLine {
    service,
    number,
    plan: placed,
  }))

  entry = "placed {service.tag(number)}, “{placed.name}”, at {placed.position} m and {placed.depth} m deep."
  diary.record(edit db, edit tx, street_id, entry)
  id
}

export mutation update(
  _: User,
  edit db: State,
  edit tx: Tx,
  street_id: Text,
  id: Text,
  change: Edit<Sketch>,
) -> Sketch {
  (engineer, saved) = access.own_line(db, tx, street_id, id)
  left_gain = db.left_gain(street_id)
  edited = change.over(bare_numbers.as_sender_holds(saved.plan, left_gain, change))
  plan = fitted(db, engineer, street_id, edited)

  // An overdue line can be moved before anyone knows its new date.
  if plan.date != saved.plan.date { check_not_past(plan.date, tx.now) }
  db.lines.put((street_id, id), Private(engineer.id, SavedLine { ..saved, plan }))
  (before, after) = (plan_facts(saved.plan), plan_facts(plan))
  diary.record_changes(edit db, edit tx, street_id, saved.tag(), before, after)
  bare_numbers.as_sender_holds(plan, left_gain, change)
}

export mutation remove(
  _: User,
  edit db: State,
  edit tx: Tx,
  street_id: Text,
  id: Text,
  seen: Seen<Plan>,
) {
  (_, saved) = access.own_line(db, tx, street_id, id)
  seen.check_unchanged(saved.plan)
  db.lines.remove((street_id, id))
  diary.record(edit db, edit tx, street_id, "removed {saved.tag()}, “{saved.plan.name}”.")
}

// A clash doesn't stop this, since the line is in the ground whatever the drawing says.
export mutation record_laid(
  _: User,
  edit db: State,
  edit tx: Tx,
  street_id: Text,
  id: Text,
  seen: Seen<Plan>,
  day: Date,
) {
  (engineer, saved) = access.own_line(db, tx, street_id, id)
  seen.check_unchanged(saved.plan)
  laying_days.check_day(day, tx.now)
  laid = Laying { day, recorded_at: after_the_rest(db, engineer, street_id, tx.now) }
  db.lines.put((street_id, id), Private(engineer.id, SavedLine { ..saved, laid }))
  recorded = "recorded {saved.tag()} as laid on {calendar.written(day)}."
  diary.record(edit db, edit tx, street_id, recorded)
}

// This settles which of a day's lines came first, so it can't tie or go back as the clock can.
fn after_the_rest(db: State, engineer: Viewer, street_id: Str, now: Moment) -> Moment {
  claim db.all_laid_before(street_id, result)

  lines = access.lines_in(db, engineer, street_id)
  latest = lines.filter_map(line => line.laid?.recorded_at).max() else return now
  if latest + 1ms == latest { panic("no line is recorded at the end of time") }
  max(now, latest + 1ms)
}

// The sketch's plan, measured from where the left boundary now is.
fn fitted(db: State, engineer: Viewer, street_id: Str, sketch: Sketch) -> Plan {
  street = access.street(db, engineer, street_id)
  left_gain = db.left_gain(street_id)
  measured = bare_numbers.with_boundary(sketch, left_gain)
  if measured.plan(left_gain) is some(plan) and plan.fits_in(street) { return plan }
  fail calls.invalid("Keep the whole line inside the street's {street.width} m.", field: "position")
}

fn check_not_past(date: Date, now: Moment) {
  if date < calendar.today(now) {
    fail calls.invalid(
      "That day has passed. If the line is already in the ground, save it for today, and then record when it was laid.",
      field: "date",
    )
  }
}

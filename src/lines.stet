// What engineers do to their own lines.
import calls { Edit, Seen }
import time { Date }
import server/backend { Tx, User }
import server/private_rows { Private }
import ../share/line { Laying, Plan, next_number }
import ../share/street { Street }
import ./access { Viewer }
import ./calendar
import ./diary { plan_facts }
import ./laying_days
import ./state { SavedLine, State }

// With more than this, a drawing has no room for their tags.
const most_lines = 40

// Returns the new line's id. Its service is always the engineer's own.
export mutation place(_: User, edit db: State, edit tx: Tx, street_id: Text, plan: Plan) -> Text {
  (engineer, service) = access.engineer(tx)
  check_fits(plan, access.street(db, engineer, street_id))
  check_not_past(plan.date, tx.now)
  if db.lines.count_under(street_id) >= most_lines {
    fail calls.invalid("A street can't hold more than {most_lines} lines.")
  }

  number = next_number(access.lines_in(db, engineer, street_id), service)
  id = tx.new_id()
  db.lines.insert((street_id, id), Private(engineer.id, SavedLine { service, number, plan }))
  placed =
    "placed {service.tag(number)}, “{plan.name}”, at {plan.position} m and {plan.depth} m deep."
  diary.record(edit db, edit tx, street_id, placed)
  id
}

export mutation update(
  _: User,
  edit db: State,
  edit tx: Tx,
  street_id: Text,
  id: Text,
  change: Edit<Plan>,
) -> Plan {
  (engineer, saved) = access.own_line(db, tx, street_id, id)
  plan = change.over(saved.plan)
  check_fits(plan, access.street(db, engineer, street_id))

  // An overdue line can be moved before anyone knows its new date.
  if plan.date != saved.plan.date { check_not_past(plan.date, tx.now) }
  db.lines.put((street_id, id), Private(engineer.id, SavedLine { ..saved, plan }))
  (before, after) = (plan_facts(saved.plan), plan_facts(plan))
  diary.record_changes(edit db, edit tx, street_id, saved.tag(), before, after)
  plan
}

export mutation remove(
  _: User,
  edit db: State,
  edit tx: Tx,
  street_id: Text,
  id: Text,
  seen: Seen<Plan>,
) {
  (_, saved) = access.own_line(db, tx, street_id, id)
  seen.check_unchanged(saved.plan)
  db.lines.remove((street_id, id))
  diary.record(edit db, edit tx, street_id, "removed {saved.tag()}, “{saved.plan.name}”.")
}

// A clash doesn't stop this, since the line is in the ground whatever the drawing says.
export mutation record_laid(
  _: User,
  edit db: State,
  edit tx: Tx,
  street_id: Text,
  id: Text,
  seen: Seen<Plan>,
  day: Date,
) {
  (engineer, saved) = access.own_line(db, tx, street_id, id)
  seen.check_unchanged(saved.plan)
  laying_days.check_day(day, tx.now)
  laid = Laying { day, recorded_at: after_the_rest(db, engineer, street_id, tx.now) }
  db.lines.put((street_id, id), Private(engineer.id, SavedLine { ..saved, laid }))
  recorded = "recorded {saved.tag()} as laid on {calendar.written(day)}."
  diary.record(edit db, edit tx, street_id, recorded)
}

// This settles which of a day's lines came first, so it can't tie or go back as the clock can.
fn after_the_rest(db: State, engineer: Viewer, street_id: Str, now: Moment) -> Moment {
  claim db.all_laid_before(street_id, result)

  lines = access.lines_in(db, engineer, street_id)
  latest = lines.filter_map(line => line.laid?.recorded_at).max() else return now
  if latest + 1ms == latest { panic("no line is recorded at the end of time") }
  max(now, latest + 1ms)
}

fn check_fits(plan: Plan, street: Street) {
  if not plan.fits_in(street) {
    fail calls.invalid(
      "Keep the whole line inside the street's {street.width} m.",
      field: "position",
    )
  }
}

fn check_not_past(date: Date, now: Moment) {
  if date < calendar.today(now) {
    fail calls.invalid(
      "That day has passed. If the line is already in the ground, save it for today, and then record when it was laid.",
      field: "date",
    )
  }
}

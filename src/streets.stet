// The town's streets, which the chief engineer keeps.
import calls { Edit, Seen }
import server/backend { Tx, User }
import server/private_rows { Private }
import ../share/line { Plan }
import ../share/measures { Meters }
import ../share/street { Street }
import ../share/widths { Side }
import ./access
import ./diary { street_facts, width_entry }
import ./state { SavedLine, SavedStreet, State, is_shifted }
import ./street_names { name_key }

// Returns the new street's id.
export mutation add(_: User, edit db: State, edit tx: Tx, street: Street) -> Text {
  chief = access.chief(tx)
  id = tx.new_id()
  check_name_is_free(db, chief, id, street.name)
  db.streets.insert(id, SavedStreet { details: street })
  diary.record(edit db, edit tx, id, "added the street.")
  id
}

// `side` is where any ground is gained or lost.
export mutation update(
  _: User,
  edit db: State,
  edit tx: Tx,
  id: Text,
  change: Edit<Street>,
  side: Side = :right,
) -> Street {
  claim if fails { identical(db, old db) }
  claim if succeeds and (old db).streets.row(id) is some(was) {
    gain = side.gains(was.details.width, result.width).left
    db.streets.row(id) == SavedStreet { details: result, left_gain: was.left_gain + gain }
  }

  chief = access.chief(tx)
  saved = access.street(db, chief, id)
  street = change.over(saved)
  check_name_is_free(db, chief, id, street.name)
  gains = side.gains(saved.width, street.width)
  check_room(db, chief, id, street, gains.left)
  if gains.left != 0 { remeasure_lines(edit db, chief, id, gains.left) }
  db.streets.put(id, SavedStreet { details: street, left_gain: db.left_gain(id) + gains.left })
  (before, after) = (street_facts(saved), street_facts(street))
  diary.record_changes(edit db, edit tx, id, "the street", before, after)
  if street.width != saved.width {
    diary.record(edit db, edit tx, id, width_entry(saved.width, street.width, gains))
  }

  street
}

// Refuses a street that would leave a line outside, once it has gained this much on the left.
fn check_room(db: State, chief: access.Viewer, id: Str, street: Street, gain: Meters) {
  // This counts in half millimeters, so that a line's size in millimeters is its radius. `units`
  // are centimeters, which have 20 of those. It doesn't call `ticks`, since the check itself does.
  claim succeeds == every key: (Text, Text) {
    if key.0 == id and db.lines.row(key) is some(stored) {
      plan = access.open(chief, stored).plan
      plan.size <= 20 * (plan.position.units + gain.units) <= 20 * street.width.units - plan.size
    }
  }

  lines = access.lines_in(db, chief, id)
  if lines.first_where(it => it.plan.remeasured(gain)?.fits_in(street) != true) is some(line) {
    fail calls.invalid("That would leave {line.tag()} outside the street.", field: "width")
  }
}

// The lines stay where they are in the ground, so their positions change as the boundary moves.
fn remeasure_lines(edit db: State, chief: access.Viewer, street_id: Str, gain: Meters) {
  claim identical(db, State { ..old db, lines: db.lines })
  claim every key: (Text, Text) {
    (was, now) = ((old db).lines.row(key), db.lines.row(key))
    if key.0 == street_id and was is not none {
      is_shifted(was, now, gain)
    } else {
      identical(was, now)
    }
  }

  spec at_first = db.lines
  keys = db.lines.all().under(street_id).keys()
  for done, key in keys {
    invariant every any_key: (Text, Text) {
      (was, now) = (at_first.row(any_key), db.lines.row(any_key))
      if keys[..done].has(any_key) { is_shifted(was, now, gain) } else { identical(was, now) }
    }

    stored = db.lines.get(key) else never
    line = access.open(chief, stored)
    plan = line.plan.remeasured(gain) else panic("each line was found to fit")
    db.lines.put(key, Private(stored.owner, SavedLine { ..line, plan }))
  }
}

export mutation remove(_: User, edit db: State, edit tx: Tx, id: Text, seen: Seen<Street>) {
  chief = access.chief(tx)
  seen.check_unchanged(access.street(db, chief, id))
  if db.lines.count_under(id) > 0 {
    fail calls.invalid("A street that has lines can't be removed.")
  }

  db.streets.remove(id)
}

// With two streets of one name, engineers could each use a different one and never see a clash.
fn check_name_is_free(db: State, chief: access.Viewer, id: Str, name: Str) {
  claim every other_id: Text {
    if succeeds and other_id != id and db.streets.row(other_id) is some(other) {
      name_key(other.details.name) != name_key(name)
    }
  }

  wanted = name_key(name)
  for (other_id, other) in access.streets(db, chief) {
    if other_id != id and name_key(other.name) == wanted {
      fail calls.invalid("There's already a street called {other.name}.", field: "name")
    }
  }
}

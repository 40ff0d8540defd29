// The chief's say on the day that a line was laid. Until then, that's only its engineer's word.
import calls { Seen }
import time { Date }
import server/backend { Tx, User }
import server/private_rows { Private }
import ../share/line { Laying }
import ./access
import ./calendar
import ./diary
import ./state { SavedLine, State }

export mutation confirm(
  _: User,
  edit db: State,
  edit tx: Tx,
  street_id: Text,
  id: Text,
  seen: Seen<Date>,
) {
  tag = vouch(edit db, tx, street_id, id, seen)
  confirmed = "confirmed that {tag} was laid on {calendar.written(seen.value)}."
  diary.record(edit db, edit tx, street_id, confirmed)
}

// Returns the line's tag.
fn vouch(edit db: State, tx: Tx, street_id: Str, id: Str, seen: Seen<Date>) -> Text {
  chief = access.chief(tx)
  stored = access.stored_line(db, chief, street_id, id)
  line = access.open(chief, stored)
  laying = line.laid else fail calls.invalid("That line hasn't been recorded as laid.")
  seen.check_unchanged(laying.day)
  laid = Laying { ..laying, is_vouched_for: true }
  db.lines.put((street_id, id), Private(stored.owner, SavedLine { ..line, laid }))
  line.tag()
}

// The chief's say on the day that a line was laid. Until then, that's only its engineer's word.
import calls { Seen }
import time { Date }
import server/backend { Tx, User }
import server/private_rows { Private }
import ../share/line { Laying, earliest_day }
import ./access
import ./calendar
import ./diary
import ./state { SavedLine, State }

pub type Reason = Text where not it.is_blank(), "Give a reason."

export mutation confirm(
  _: User,
  edit db: State,
  edit tx: Tx,
  street_id: Text,
  id: Text,
  seen: Seen<Date>,
) {
  tag = vouch(edit db, tx, street_id, id, seen, seen.value)
  confirmed = "confirmed that {tag} was laid on {calendar.written(seen.value)}."
  diary.record(edit db, edit tx, street_id, confirmed)
}

export mutation correct(
  _: User,
  edit db: State,
  edit tx: Tx,
  street_id: Text,
  id: Text,
  seen: Seen<Date>,
  day: Date,
  reason: Reason,
) {
  tag = vouch(edit db, tx, street_id, id, seen, day)
  days = "from {calendar.written(seen.value)} to {calendar.written(day)}"
  corrected = "corrected the day that {tag} was laid {days}: “{reason}”"
  diary.record(edit db, edit tx, street_id, corrected)
}

// Puts `day`, on the chief's word, in place of the one that they've seen. Returns the line's tag.
fn vouch(edit db: State, tx: Tx, street_id: Str, id: Str, seen: Seen<Date>, day: Date) -> Text {
  chief = access.chief(tx)
  stored = access.stored_line(db, chief, street_id, id)
  line = access.open(chief, stored)
  laying = line.laid else fail calls.invalid("That line hasn't been recorded as laid.")
  seen.check_unchanged(laying.day)
  check_day(day, tx.now)
  laid = Laying { ..laying, day, is_vouched_for: true }
  db.lines.put((street_id, id), Private(stored.owner, SavedLine { ..line, laid }))
  line.tag()
}

// Refuses a day on which no line can have been laid, whoever gives it.
pub fn check_day(day: Date, now: Moment) {
  claim succeeds == (1900 <= day.year and day <= calendar.today(now))

  if day > calendar.today(now) {
    fail calls.invalid("That day hasn't come yet.", field: "day")
  }

  // A browser takes a year typed as 27 for AD 27.
  if day < earliest_day {
    fail calls.invalid(
      "Enter a day from {calendar.written(earliest_day)} on, with the year in four digits.",
      field: "day",
    )
  }
}

// The rules on the day that a line is due, and the day that it was laid.
part of state

fn only_the_chief_settles_days(before: State, after: State, edit tx: saved_state.Tx) {
  holds = after.lines.all_changes(before.lines, (key, old_line, new_line) => {
    laying = laying_of(new_line) else return true
    is_settled = if laying_of(old_line) is some(was) {
      laying != was
    } else {
      laying.is_vouched_for
    }

    not is_settled
      or (is_chief(tx) and after.diary.count_under(key.0) > before.diary.count_under(key.0))
  })

  is_kept = tx.keeps_rule("only the chief settles a day, and in the diary", holds)
  proved require is_kept
}

fn laying_of(line: Private<SavedLine>?) -> Laying? { contents(try line).laid }

fn no_line_is_laid_after_today(before: State, after: State, edit tx: saved_state.Tx) {
  holds = after.lines.all_new_values(
    before.lines,
    stored => contents(stored).laid?.day,
    laid_on => if laid_on is some(day) { day <= calendar.today(tx.now) } else { true },
  )

  is_kept = tx.keeps_rule("no line is laid on a day that hasn't come", holds)
  proved require is_kept
}

fn no_line_is_laid_before_1900(before: State, after: State, edit tx: saved_state.Tx) {
  holds = after.lines.all_new_values(
    before.lines,
    stored => contents(stored).laid?.day,
    laid_on => if laid_on is some(day) { day.year >= 1900 } else { true },
  )

  is_kept = tx.keeps_rule("no line is laid before 1900", holds)
  proved require is_kept
}

fn no_date_is_set_in_the_past(before: State, after: State, edit tx: saved_state.Tx) {
  holds = after.lines.all_new_values(
    before.lines,
    stored => contents(stored).plan.date,
    date => date >= calendar.today(tx.now),
  )

  is_kept = tx.keeps_rule("a laying date isn't set in the past", holds)
  proved require is_kept
}

fn lines_are_recorded_in_turn(before: State, after: State, edit tx: saved_state.Tx) {
  holds = after.lines.all_changes(before.lines, (key, old_line, new_line) => {
    laying = laying_of(new_line) else return true
    laying_of(old_line) is not none or before.all_laid_before(key.0, laying.recorded_at)
  })

  is_kept = tx.keeps_rule("a street's lines are recorded as laid in turn", holds)
  proved require is_kept
}

// Whether each of the street's laid lines was recorded before this time.
pub fn State.all_laid_before(self, street_id: Str, time: Moment) -> Bool {
  claim result == every key: (Text, Text) {
    if key.0 == street_id
        and @lines.row(key) is some(stored)
        and contents(stored).laid is some(laying) {
      laying.recorded_at < time
    }
  }

  @lines.all().under(street_id).to_list().all(((_, stored)) => {
    if contents(stored).laid is some(laying) { laying.recorded_at < time } else { true }
  })
}

// The rules on who may change a line, and how. `is_remeasured`, in widths.stet, is what a move of
// the left boundary does to one.
part of state

fn engineers_change_only_their_own_lines(before: State, after: State, edit tx: saved_state.Tx) {
  holds = after.lines.all_changes(before.lines, (key, old_line, new_line) => {
    (is_callers(old_line, tx) and is_callers(new_line, tx))
      or (is_chief(tx) and (is_handover(old_line, new_line) or is_vouching(old_line, new_line)))
      or (is_chief(tx) and is_remeasured(before, after, key))
  })

  is_kept = tx.keeps_rule("engineers change only their own lines", holds)
  proved require is_kept
}

// Whether the line, if there is one, belongs to the caller and is of their service.
fn is_callers(line: Private<SavedLine>?, tx: saved_state.Tx) -> Bool {
  stored = line else return true
  stored.owner == tx.user_id and roles.with_rank(tx.role).service == contents(stored).service
}

// Whether nothing has changed but whose line it is.
pub fn is_handover(old_line: Private<SavedLine>?, new_line: Private<SavedLine>?) -> Bool {
  old_line is some(was) and new_line is some(stored) and contents(stored) == contents(was)
}

// Whether nothing has changed but a laid line's day, which is now vouched for.
fn is_vouching(old_line: Private<SavedLine>?, new_line: Private<SavedLine>?) -> Bool {
  (was, stored) = (old_line else return false, new_line else return false)
  stored.owner == was.owner
    and differs_only_in_day(contents(was), contents(stored))
    and contents(stored).laid?.is_vouched_for == true
}

fn lines_go_only_to_their_service(before: State, after: State, edit tx: saved_state.Tx) {
  holds = after.lines.all_changes(before.lines, (_, old_line, new_line) => {
    (was, stored) = (old_line else return true, new_line else return true)
    stored.owner == was.owner or works_on(tx.members.get(stored.owner), contents(stored).service)
  })

  is_kept = tx.keeps_rule("a line only goes to an engineer of its service", holds)
  proved require is_kept
}

// Whether this is an engineer of the service, who can sign in.
pub fn works_on(account: members.Member?, service: Service) -> Bool {
  member = account else return false
  roles.with_rank(member.role).service == service and not member.disabled and not member.invited
}

fn laid_lines_stay_as_they_are(before: State, after: State, edit tx: saved_state.Tx) {
  holds = after.lines.all_changes(before.lines, (key, old_line, new_line) => {
    was = contents(old_line else return true)
    was.laid is none
      or (new_line is some(stored) and differs_only_in_day(was, contents(stored)))
      or is_remeasured(before, after, key)
  })

  is_kept = tx.keeps_rule("a laid line stays as it is, but for its day", holds)
  proved require is_kept
}

// Whether both are laid, and are the same line in the same place, recorded at the same time.
fn differs_only_in_day(was: SavedLine, line: SavedLine) -> Bool {
  (first, laying) = (was.laid else return false, line.laid else return false)
  line == SavedLine { ..was, laid: laying } and laying.recorded_at == first.recorded_at
}

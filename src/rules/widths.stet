// The rules on a change of a street's width.
part of state

fn boundaries_follow_the_width(before: State, after: State, edit tx: saved_state.Tx) {
  holds = after.streets.all_changes(before.streets, (_, old_street, new_street) => {
    Gains { left, right } = gains_between(old_street else return true, new_street else return true)
    (left >= 0 and right >= 0) or (left <= 0 and right <= 0)
  })

  is_kept = tx.keeps_rule("a boundary only moves as the width does", holds)
  proved require is_kept
}

fn gains_between(was: SavedStreet, saved: SavedStreet) -> Gains {
  left = saved.left_gain - was.left_gain
  Gains { left, right: saved.details.width - was.details.width - left }
}

fn lines_stay_put(before: State, after: State, edit tx: saved_state.Tx) {
  holds = after.streets.all_changes(before.streets, (id, old_street, new_street) => {
    gain = gains_between(old_street else return true, new_street else return true).left
    gain == 0 or before.lines.all().under(id).keys().all(key => is_remeasured(before, after, key))
  })

  is_kept = tx.keeps_rule("lines stay put as the left boundary moves", holds)
  proved require is_kept
}

// Whether the line is where it was in the ground, and is measured from where the boundary now is.
fn is_remeasured(before: State, after: State, key: (Text, Text)) -> Bool {
  gain = after.left_gain(key.0) - before.left_gain(key.0)
  is_shifted(before.lines.get(key), after.lines.get(key), gain)
}

// Whether nothing has changed but the line's position, and that by just this much.
pub fn is_shifted(
  old_line: Private<SavedLine>?,
  new_line: Private<SavedLine>?,
  gain: Meters,
) -> Bool {
  (first, stored) = (old_line else return false, new_line else return false)
  (was, line) = (contents(first), contents(stored))
  stored.owner == first.owner
    and line == SavedLine { ..was, plan: Plan { ..was.plan, position: line.plan.position } }
    and line.plan.position - was.plan.position == gain
}

fn widths_are_told_in_the_diary(before: State, after: State, edit tx: saved_state.Tx) {
  holds = after.streets.all_changes(before.streets, (id, old_street, new_street) => {
    (was, saved) = (old_street else return true, new_street else return true)
    if was.details.width == saved.details.width { return true }
    text = width_entry(was.details.width, saved.details.width, gains_between(was, saved))
    entry = Private(tx.user_id, SavedEntry { at: tx.now, text, is_note: false })
    not after.diary.all_changes(before.diary, (key, _, added) => key.0 != id or added != entry)
  })

  is_kept = tx.keeps_rule("the diary shows what each side gained or lost", holds)
  proved require is_kept
}

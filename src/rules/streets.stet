// The rules on streets.
part of state

fn only_the_chief_changes_streets(before: State, after: State, edit tx: saved_state.Tx) {
  holds = after.streets.all_changes(before.streets, (_, _, _) => is_chief(tx))
  is_kept = tx.keeps_rule("only the chief changes streets", holds)
  proved require is_kept
}

fn street_names_differ(before: State, after: State, edit tx: saved_state.Tx) {
  holds = after.streets.all_changes(before.streets, (id, _, new_street) => {
    saved = new_street else return true
    after.is_name_free(id, saved.details.name)
  })

  is_kept = tx.keeps_rule("no two streets have the same name", holds)
  proved require is_kept
}

// Whether no other street has this name, however it's typed.
fn State.is_name_free(self, street_id: Str, name: Str) -> Bool {
  claim result == every id: Text {
    if id != street_id and @streets.row(id) is some(other) {
      name_key(other.details.name) != name_key(name)
    }
  }

  wanted = name_key(name)
  rows = @streets.all().to_list()
  (id, other) = rows.first_where(
    ((id, other)) => id != street_id and name_key(other.details.name) == wanted
  ) else return true
  prove identical(@streets.row(id), some(other))
  false
}

fn streets_hold_up_to_40_lines(before: State, after: State, edit tx: saved_state.Tx) {
  holds = after.lines.all_changes(before.lines, (key, old_line, _) => {
    old_line is not none or after.lines.count_under(key.0) <= 40
  })

  is_kept = tx.keeps_rule("a street holds up to 40 lines", holds)
  proved require is_kept
}

// ## The invariants, which a new release also tests on the rows that it finds

fn lines_lie_inside_their_street(before: State, after: State) -> Bool {
  after.lines.all_changes(before.lines, (key, old_line, new_line) => {
    stored = new_line else return true
    has_stayed = old_line is some(was) and contents(was).plan == contents(stored).plan
    has_stayed or after.has_room(key.0, stored)
  })
}

fn State.has_room(self, street_id: Str, stored: Private<SavedLine>) -> Bool {
  @streets.get(street_id) is some(saved) and contents(stored).plan.fits_in(saved.details)
}

fn streets_keep_room_for_their_lines(before: State, after: State) -> Bool {
  after.streets.all_changes(before.streets, (id, old_street, _) => {
    old_street is none or after.has_room_for_all(id)
  })
}

fn State.has_room_for_all(self, street_id: Str) -> Bool {
  claim result == every key: (Text, Text) {
    if key.0 == street_id and @lines.row(key) is some(stored) {
      @streets.row(street_id) is some(saved) and contents(stored).plan.fits_in(saved.details)
    }
  }

  @lines.all().under(street_id).to_list().all(((_, stored)) => @has_room(street_id, stored))
}

// These tests break each rule on purpose. The mutations never do, so nothing else would notice if a
// rule were weakened or removed.
import ./streets { nile_street }
import ./town { sewer }

const planned = SavedLine { service: :sewer, number: 1, plan: sewer }
const moved = SavedLine { ..planned, plan: Plan { ..sewer, position: 5 } }

fn State.put_line(edit self, id: Str, owner: Str, line: SavedLine) {
  @lines.put(("nile", id), Private(owner, line))
}

// Returns whether the rules allow this edit, in a town where Omar has a line in Nile Street.
fn is_allowed(user_id: Str, role: Role, make_edit: fn(edit State)) -> Bool {
  var before = State {}
  for id in ["nile", "bare"] { before.streets.put(id, SavedStreet { details: nile_street }) }
  before.put_line("planned", "omar", planned)
  var after = copy before, tx = saved_state.fake_tx(user_id, sewer.date.start_of_day(), role.rank)
  make_edit(edit after)
  saved_state.run_rules(before, after, edit tx)
  tx.broken_rule is none
}

test "only the chief can set someone else's name" (role: Role) {
  expect is_allowed("ann", role, db => db.names.put("ann", "Ann"))
  expect is_allowed("bo", role, db => db.names.put("ann", "Ann")) == (role is :chief)
}

test "only the chief sets the standards, and changes streets" (role: Role) {
  saved = SavedStandards { figures: standards.placeholders, set_by: "ann", set_at: Moment.epoch() }
  expect is_allowed("ann", role, db => { db.standards = saved }) == (role is :chief)
  expect is_allowed("ann", role, db => db.streets.put("new", SavedStreet { details: nile_street }))
    == (role is :chief)
  expect is_allowed("ann", role, db => db.streets.remove("bare")) == (role is :chief)
}

test "engineers change only their own lines" (role: Role) {
  user_id = each("omar", "hany")
  is_his = user_id == "omar" and role is :sewer
  expect is_allowed(user_id, role, db => db.put_line("new", "omar", planned)) == is_his
  expect is_allowed(user_id, role, db => db.put_line("planned", "omar", moved)) == is_his
  expect is_allowed(user_id, role, db => db.lines.remove(("nile", "planned"))) == is_his
  expect not is_allowed(user_id, role, db => db.put_line("planned", "hany", moved))
}

test "every line lies inside its street" {
  outside = SavedLine { ..planned, plan: Plan { ..sewer, position: 12 } }
  expect not is_allowed("omar", :sewer, db => db.put_line("planned", "omar", outside))
  expect not is_allowed(
    "omar",
    :sewer,
    db => db.lines.put(("nowhere", "new"), Private("omar", planned)),
  )

  narrow = SavedStreet { details: Street { ..nile_street, width: 6 } }
  expect not is_allowed("ann", :chief, db => db.streets.put("nile", narrow))
  expect not is_allowed("ann", :chief, db => db.streets.remove("nile"))
}

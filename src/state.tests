// These tests break each rule on purpose. The mutations never do, so nothing else would notice if a
// rule were weakened or removed.
import system { FakeDisk }
import time { Date }
import ../share/line { Position }
import ../share/section { march }
import ../share/street { StreetWidth }
import ./town { nile_street, sewer }

with Fs, Disk, FileInfo, FileControl = FakeDisk.new()

const planned = SavedLine { service: :sewer, number: 1, plan: sewer }
const moved = SavedLine { ..planned, plan: Plan { ..sewer, position: 5 } }

fn laid_on(day: Int, recorded_on: Int = 20) -> SavedLine {
  recorded_at = march(recorded_on).start_of_day()
  SavedLine { ..planned, laid: Laying { day: march(day), recorded_at } }
}

const laid = laid_on(5, recorded_on: 6)

fn street_called(name: Str) -> SavedStreet {
  SavedStreet { details: Street { ..nile_street, name } }
}

fn note(author: Str, text: Str) -> Private<SavedEntry> {
  Private(author, SavedEntry { at: Moment.epoch(), text, is_note: true })
}

fn State.put_line(edit self, id: Str, owner: Str, line: SavedLine) {
  @lines.put(("nile", id), Private(owner, line))
}

fn is_allowed(user_id: Str, role: Role, make_edit: fn(edit State)) -> Bool {
  broken_rule(change_by(user_id, role), make_edit) is none
}

fn change_by(user_id: Str, role: Role) -> saved_state.Tx {
  saved_state.fake_tx(user_id, march(20).start_of_day(), role.rank)
}

// Returns the first rule that this edit breaks on 20 March, when Omar has two lines in Nile Street.
fn broken_rule(take tx: saved_state.Tx, make_edit: fn(edit State)) -> Text? {
  var before = State {}
  before.streets.put("nile", SavedStreet { details: nile_street })
  before.streets.put("bare", street_called("Bare Street"))
  before.put_line("planned", "omar", planned)
  before.put_line("laid", "omar", laid)
  before.diary.put(("nile", "first"), note("omar", "Hello"))
  var after = copy before
  make_edit(edit after)
  saved_state.run_rules(before, after, edit tx)
  tx.broken_rule.map(error => Text(error.text()))
}

test "only the chief can set someone else's name" (role: Role) {
  expect is_allowed("ann", role, db => db.names.put("ann", "Ann"))
  expect is_allowed("bo", role, db => db.names.put("ann", "Ann")) == (role is :chief)
}

test "only the chief sets the standards, and changes streets" (role: Role) {
  saved = SavedStandards { figures: standards.placeholders, set_by: "ann", set_at: Moment.epoch() }
  expect is_allowed("ann", role, db => { db.standards = saved }) == (role is :chief)
  expect is_allowed("ann", role, db => db.streets.put("new", street_called("New Street")))
    == (role is :chief)
  expect is_allowed("ann", role, db => db.streets.remove("bare")) == (role is :chief)
}

test "no two streets have the same name" {
  same = street_called(each("Nile Street", " nile STREET"))
  expect not is_allowed("ann", :chief, db => db.streets.put(each("new", "bare"), same))
  expect is_allowed("ann", :chief, db => db.streets.put("nile", same))
}

// What typing or pasting can put in a name without changing how it reads.
table Spacing | typed: Str {
  single      | " "
  double      | "  "
  tab         | "\t"
  new_line    | " \n"
  no_break    | "\u{a0}"
  narrow      | "\u{202f}"
}

table Unseen    | typed: Str {
  nothing       | ""
  soft_hyphen   | "\u{ad}"
  arabic_mark   | "\u{61c}"
  zero_width    | "\u{200b}"
  right_to_left | "\u{200f}"
  embedding     | "\u{202b}"
}

data Typing { spacing: Spacing, unseen: Unseen, is_padded: Bool, is_from_pdf: Bool }

fn Typing.of_name(self, name: Str) -> SavedStreet {
  // A PDF may have one character for several letters, or for a letter's joined form.
  letters = if @is_from_pdf {
    name.replace("fi", "\u{fb01}").replace("ش", "\u{feb7}")
  } else {
    name
  }

  (unseen, padding) = (@unseen.typed, if @is_padded { @spacing.typed } else { "" })
  words = letters.replace("r", "r{unseen}").replace(" ", "{unseen}{@spacing.typed}{unseen}")
  street_called("{unseen}{padding}{words}{padding}{unseen}")
}

test "two streets have the same name just if the names read the same" (one: Typing, two: Typing) {
  names: [Str] = ["Rafiq Street", "Rafiq Street 2", "Road 1 2", "Road 12", "شارع النيل", "شارع نيل"]
  (first, second) = (each(names), each(names))
  expect is_allowed("ann", :chief, db => {
    db.streets.put("first", one.of_name(first))
    db.streets.put("second", two.of_name(second))
  }) == (first != second)
}

test "engineers change only their own lines" (role: Role) {
  user_id = each("omar", "hany")
  is_his = user_id == "omar" and role is :sewer
  expect is_allowed(user_id, role, db => db.put_line("new", "omar", planned)) == is_his
  expect is_allowed(user_id, role, db => db.put_line("planned", "omar", moved)) == is_his
  expect is_allowed(user_id, role, db => db.lines.remove(("nile", "planned"))) == is_his
  expect not is_allowed(user_id, role, db => db.put_line("planned", "hany", moved))
}

test "every line lies inside its street" {
  outside = SavedLine { ..planned, plan: Plan { ..sewer, position: 12 } }
  expect not is_allowed("omar", :sewer, db => db.put_line("planned", "omar", outside))
  expect not is_allowed(
    "omar",
    :sewer,
    db => db.lines.put(("nowhere", "new"), Private("omar", planned)),
  )

  narrowed = broken_rule(change_by("ann", :chief), db => {
    db.put_width(6, 0)
    db.put_entry(width_entry(12, 6, Gains { left: 0, right: -6 }))
  })

  expect narrowed == "a street keeps room for its lines"
  expect not is_allowed("ann", :chief, db => db.streets.remove("nile"))
}

// Makes Nile Street this wide, with its left boundary further out by `left`.
fn State.put_width(edit self, width: StreetWidth, left: Meters) {
  @streets.put("nile", SavedStreet { details: Street { ..nile_street, width }, left_gain: left })
}

fn at(position: Position, line: SavedLine) -> SavedLine {
  SavedLine { ..line, plan: Plan { ..line.plan, position } }
}

fn State.put_lines_at(edit self, position: Position) {
  @put_line("planned", "omar", at(position, planned))
  @put_line("laid", "omar", at(position, laid))
}

fn State.put_entry(edit self, text: Str, street: Str = "nile", is_note: Bool = false) {
  entry = SavedEntry { at: march(20).start_of_day(), text, is_note }
  @diary.put((street, "new"), Private("ann", entry))
}

const widening = "changed the street's width from 12.00 m to 14.00 m."
const on_the_left = "{widening} The left gained 2.00 m, and the right didn't change."

// All that has to be saved for Nile Street to gain 2 m on the left.
fn State.widen(edit self) {
  @put_width(14, 2)
  @put_lines_at(8)
  @put_entry(on_the_left)
}

test "only the chief changes a street's width" (role: Role) {
  expect is_allowed("ann", role, db => db.widen()) == (role is :chief)
}

test "the chief can't move lines by moving a boundary further than the width has changed" {
  width: StreetWidth = each(11, 12, 13)
  broken = broken_rule(change_by("ann", :chief), db => {
    db.widen()
    db.put_width(width, 2)
  })

  expect broken == "a boundary only moves as the width does"
  expect not is_allowed("ann", :chief, db => db.put_lines_at(8))
}

test "lines stay put as the left boundary moves" {
  (id, line) = each(("planned", planned), ("laid", laid))
  (owner, saved) = each(
    ("omar", line),
    ("omar", at(8.01, line)),
    ("omar", SavedLine { ..line, plan: Plan { ..sewer, position: 8, depth: 3 } }),
    ("omar", SavedLine { ..at(8, line), number: 2 }),
    ("hany", at(8, line)),
  )
  broken = broken_rule(change_by("ann", :chief), db => {
    db.widen()
    db.put_line(id, owner, saved)
  })

  expect broken == "lines stay put as the left boundary moves"
}

test "the diary shows what each side gained or lost" {
  (text, street, is_note) = each(
    (widening, "nile", false),
    ("{widening} The left didn't change, and the right gained 2.00 m.", "nile", false),
    (on_the_left, "bare", false),
    (on_the_left, "nile", true),
  )
  broken = broken_rule(change_by("ann", :chief), db => {
    db.widen()
    db.diary.remove(("nile", "new"))
    db.put_entry(text, street: street, is_note: is_note)
  })

  expect broken == "the diary shows what each side gained or lost"
  expect not is_allowed("ann", :chief, db => db.put_width(14, 0))
}

fn vouched(line: SavedLine) -> SavedLine {
  SavedLine { ..line, laid: line.laid.map(laying => Laying { ..laying, is_vouched_for: true }) }
}

// Saves one of Omar's lines, with an entry of his in a street's diary.
fn State.put_with_entry(edit self, id: Str, line: SavedLine, street: Str = "nile") {
  @put_line(id, "omar", line)
  @diary.put((street, "new"), note("omar", "I changed it"))
}

test "a laid line stays as it is, but for its day" (role: Role) {
  changed = each(
    SavedLine { ..laid, plan: moved.plan },
    SavedLine { ..laid, plan: Plan { ..sewer, size: 100 } },
    SavedLine { ..laid, number: 2 },
    laid_on(4),
    laid_on(5, recorded_on: 5),
    planned,
  )
  saved = each(changed, vouched(changed))
  expect not is_allowed("omar", role, db => db.put_with_entry("laid", saved))
  expect not is_allowed("omar", role, db => db.lines.remove(("nile", "laid")))
}

test "only the chief settles a day, and in the diary" (role: Role) {
  settled = vouched(laid_on(each(4, 5), recorded_on: 6))
  expect is_allowed("omar", role, db => db.put_with_entry("laid", settled)) == (role is :chief)
  expect not is_allowed("omar", role, db => db.put_line("laid", "omar", settled))
  expect not is_allowed("omar", role, db => db.put_with_entry("laid", settled, street: "bare"))
  expect not is_allowed("omar", role, db => db.put_with_entry("laid", laid_on(4, recorded_on: 6)))
}

test "no line is vouched for as it's recorded" (role: Role) {
  id = each("planned", "new")
  expect is_allowed("omar", role, db => db.put_with_entry(id, laid_on(4))) == (role is :sewer)
  expect not is_allowed("omar", role, db => db.put_with_entry(id, vouched(laid_on(4))))
}

test "no line is laid on a day that hasn't come" {
  expect is_allowed("omar", :sewer, db => db.put_line("planned", "omar", laid_on(20)))
  expect not is_allowed(
    "omar",
    :sewer,
    db => db.put_line(each("planned", "new"), "omar", laid_on(21)),
  )
}

fn laid_in(year: time.Year) -> SavedLine {
  day = Date { year, month: 1, day: 1 }
  SavedLine { ..planned, laid: Laying { day, recorded_at: march(20).start_of_day() } }
}

test "no line is laid before 1900" {
  year = each(1027, 1899, 1900)
  expect is_allowed(
    "omar",
    :sewer,
    db => db.put_line(each("planned", "new"), "omar", laid_in(year)),
  ) == (year == 1900)
}

test "a laying date isn't set in the past" {
  day = each(19, 20)
  dated = SavedLine { ..planned, plan: Plan { ..sewer, date: march(day) } }
  expect is_allowed("omar", :sewer, db => db.put_line(each("planned", "new"), "omar", dated))
    == (day == 20)
}

test "a street holds up to 40 lines" {
  total = each(40, 41)
  expect is_allowed("omar", :sewer, db => {
    for number in 3..=total { db.put_line("new {number}", "omar", planned) }
  }) == (total == 40)
}

test "a street's lines are recorded as laid in turn" {
  recorded_on = each(5, 6, 7)
  expect is_allowed(
    "omar",
    :sewer,
    db => db.put_line("planned", "omar", laid_on(4, recorded_on: recorded_on)),
  ) == (recorded_on > 6)
}

test "a diary is only added to, in one's own name" (role: Role) {
  may_write = role != :observer and role != :newcomer
  expect is_allowed("omar", role, db => db.diary.put(("nile", "new"), note("omar", "Bye")))
    == may_write
  expect not is_allowed("hany", role, db => db.diary.put(("nile", "new"), note("omar", "Bye")))
  expect not is_allowed("omar", role, db => db.diary.put(("nile", "first"), note("omar", "Bye")))
  expect not is_allowed("omar", role, db => db.diary.remove(("nile", "first")))
}

type Account = working | invited | disabled

// Returns the new member's id. The store is only opened for its rules on names and passwords.
fn add_member(edit tx: saved_state.Tx, role: Role, account: Account = :working) -> Text {
  with saved_state.Store = database.open_in("data", store_options) {
    password = if account is :invited {
      members.no_password()
    } else {
      members.hash_password("a-password", database)
    }

    id = members.add_account(edit tx, "hany@example.com", password, database).id
    members.set_role(edit tx, id, role.rank, members.allowed_by_app(), database)
    if account is :disabled {
      members.disable(edit tx, id, members.allowed_by_app(), database)
    }

    id
  }
}

test "only the chief gives roles" {
  role = each(Role.all)
  var tx = change_by("ann", role)
  _ = add_member(edit tx, :observer)
  expect (broken_rule(tx, _ => {}) is none) == (role is :chief)
}

test "only the chief gives a line to someone else, and not to move it" {
  role = each(Role.all)
  var tx = change_by(each("omar", "hany"), role)
  hany = add_member(edit tx, :sewer)
  line = each(planned, moved)
  broken = broken_rule(tx, db => db.put_line("planned", hany, line))

  // Adding Hany breaks a later rule for anyone but the chief, so this goes by the rule's name.
  if role is :chief and line == planned {
    expect broken is none
  } else {
    expect broken == "engineers change only their own lines"
  }
}

test "a line only goes to an engineer of its service, who can sign in" {
  (role, account) = (each(Role.all), each(Account.all))
  var tx = change_by("ann", :chief)
  hany = add_member(edit tx, role, account)
  (id, line) = each(("planned", planned), ("laid", laid))
  expect (broken_rule(tx, db => db.put_line(id, hany, line)) is none)
    == (role is :sewer and account is :working)
  expect not is_allowed("ann", :chief, db => db.put_line(id, "nobody", line))
}

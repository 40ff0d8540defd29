// Each street's diary: who changed what, and the notes in which engineers settle their clashes.
import server/backend { Tx, User }
import server/private_rows { Private }
import ../share/line { Plan }
import ../share/street { Street, StreetWidth }
import ../share/widths { Gains }
import ./access
import ./account
import ./calendar
import ./state { SavedEntry, State }

pub type Note = Text
  where not it.is_blank() and it.char_count() <= 1_000, "Write a note of up to 1,000 characters."

pub data Entry { key id: Text, author: Text, at: Moment, text: Text, is_note: Bool }

// `older` is the cursor for the next page, if there is one.
pub data Page { entries: List<Entry>, older: Text? }

const page_size = 10

// Gives the newest entries first. The first page's cursor is "".
export query page(user: User, db: State, street_id: Text, cursor: Text) -> Page {
  viewer = access.viewer(user)
  found = db.diary.all().under(street_id).reversed().page(cursor, page_size, (key, stored) => {
    SavedEntry { at, text, is_note } = access.open(viewer, stored)
    Entry { id: key.1, author: account.name_of(db, stored.owner), at, text, is_note }
  })

  Page { entries: found.items, older: found.next }
}

export mutation add_note(_: User, edit db: State, edit tx: Tx, street_id: Text, text: Note) {
  _ = access.street(db, access.participant(tx), street_id)
  record(edit db, edit tx, street_id, text, is_note: true)
}

// Unless it's a note, `text` follows the caller's name, as in "removed W1."
pub fn record(edit db: State, edit tx: Tx, street_id: Str, text: Str, is_note: Bool = false) {
  entry = Private(tx.user_id, SavedEntry { at: tx.now, text, is_note })
  db.diary.insert((street_id, tx.new_id()), entry)
}

// A value as the diary gives it, such as a "depth" of "1.20 m".
pub data Fact { name: Text, value: Text }

fn Fact.new(name: Str, value: Str) -> Fact { Fact { name, value } }

// Records the facts about `subject` that differ, if any do. Both lists are in the same order.
pub fn record_changes(
  edit db: State,
  edit tx: Tx,
  street_id: Str,
  subject: Str,
  before: [Fact],
  after: [Fact],
) {
  var changes = List<Text>()
  for at, was in before {
    if was != after[at] {
      changes.push("{was.name} from {was.value} to {after[at].value}")
    }
  }

  if not changes.is_empty() {
    record(edit db, edit tx, street_id, "changed {subject}'s {changes.join(", ")}.")
  }
}

pub fn plan_facts(plan: Plan) -> List<Fact> {
  Plan { name, position, depth, size, walls, date, work_days } = plan
  [
    Fact("name", "“{name}”"),
    Fact("position", "{position} m"),
    Fact("depth", "{depth} m"),
    Fact("size", "{size} mm"),
    Fact("walls", walls.name),
    Fact("laying date", calendar.written(date)),
    Fact("days of work", "{work_days}"),
  ]
}

pub fn width_entry(old_width: StreetWidth, new_width: StreetWidth, gains: Gains) -> Text {
  "changed the street's width from {old_width} m to {new_width} m. {gains.in_words(:past)}"
}

pub fn street_facts(street: Street) -> List<Fact> {
  Street { name, width: _, sidewalk, ground } = street  // A width has an entry of its own.
  [
    Fact("name", "“{name}”"),
    Fact("sidewalks", "{sidewalk} m"),
    Fact("ground", ground.label.lower_ascii()),
  ]
}

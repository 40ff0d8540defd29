// Who may see and do what. Queries and mutations get their rows from these functions, and don't
// test the user themselves.
import calls
import time { Date }
import server/backend { Tx, User }
import server/private_rows { Private }
import ../share/clashes { Clash }
import ../share/line { Line }
import ../share/roles { Role }
import ../share/section { Section }
import ../share/services { Service }
import ../share/standards { Standards, placeholders }
import ../share/street { Street }
import ./account
import ./state { SavedLine, State }

// Someone whom the chief has given a role. Only this module can make one, so no query can skip the
// test.
pub check Viewer { pub readonly id: Text, pub readonly role: Role }

pub fn viewer(user: User) -> Viewer { admit(user.id, user.role) }

// A mutation goes by its Tx, since that's whom `State.rules` judges.
fn actor(tx: Tx) -> Viewer { admit(tx.user_id, tx.role) }

fn admit(id: Str, rank: Int) -> Viewer {
  role = roles.with_rank(rank)
  if role is :newcomer {
    fail calls.forbidden("You've joined. Now ask the chief engineer to give you a role.")
  }

  Viewer { id, role }
}

pub fn chief(tx: Tx) -> Viewer {
  person = actor(tx)
  if person.role is not :chief { fail calls.forbidden("Only the chief engineer can do that.") }
  person
}

pub fn participant(tx: Tx) -> Viewer {
  person = actor(tx)
  if not person.role.takes_part() { fail calls.forbidden("An observer can't change anything.") }
  person
}

pub fn engineer(tx: Tx) -> (Viewer, Service) {
  person = actor(tx)
  service = person.role.service else fail calls.forbidden("Only a service's engineers place lines.")
  (person, service)
}

// ## Standards and streets

pub fn town_standards(db: State, _viewer: Viewer) -> Standards {
  db.standards?.figures else placeholders
}

pub fn street(db: State, _viewer: Viewer, id: Str) -> Street {
  db.streets.get(id)?.details else fail calls.not_found("That street isn't in the town's plan.")
}

pub fn streets(db: State, _viewer: Viewer) -> List<(Text, Street)> {
  db.streets.all().to_list().map(((id, saved)) => (id, saved.details))
}

// ## Lines

// Anyone who has a role may read any line or diary entry, since they all share the ground.
pub fn open<T: Copy + Owned>(_viewer: Viewer, stored: Private<T>) -> T {
  stored.read(private_rows.read_as(stored.owner)) else never
}

// Whether these are all of the street's lines, as they're saved, and each once.
pub spec fn are_saved_lines(lines: [Line], db: State, street_id: Text) -> Bool {
  are_saved = every line in lines {
    Line { id, service, number, engineer_id, plan, laid, .. } = line
    db.lines.row((street_id, id)) == Private(engineer_id, SavedLine { service, number, plan, laid })
  }

  are_all = every key: (Text, Text) {
    if key.0 == street_id and db.lines.row(key) is not none {
      any line in lines { line.id == key.1 }
    }
  }

  are_saved and are_all and clashes.have_distinct_ids(lines)
}

pub fn lines_in(db: State, person: Viewer, street_id: Str) -> List<Line> {
  claim are_saved_lines(result, db, street_id)

  rows = db.lines.all().under(street_id).to_list()
  prove every row in rows { row.0.0 == street_id }
  prove every later in 0..rows.size {
    every earlier in 0..later { rows[later].0 != rows[earlier].0 }
  }

  prove every later in 0..rows.size {
    every earlier in 0..later { rows[later].0.1 != rows[earlier].0.1 }
  }

  rows.map(((key, stored)) => {
    SavedLine { service, number, plan, laid } = open(person, stored)
    name = account.name_of(db, stored.owner)
    Line { id: key.1, service, number, engineer_id: stored.owner, engineer: name, plan, laid }
  })
}

// Whether the section has a saved street, with its lines and the chief's figures.
pub spec fn is_as_saved(shown: Section, db: State) -> Bool {
  db.streets.row(shown.id)?.details == shown.street
    and shown.left_gain == db.left_gain(shown.id)
    and shown.standards == (db.standards?.figures else placeholders)
    and are_saved_lines(shown.lines, db, shown.id)
}

pub fn section(db: State, person: Viewer, id: Str, today: Date) -> Section {
  claim succeeds == (db.streets.row(id) is not none)
  claim if succeeds {
    is_as_saved(result, db) and result.id == id and result.today == today
  }

  Section {
    id,
    street: street(db, person, id),
    left_gain: db.left_gain(id),
    standards: town_standards(db, person),
    today,
    lines: lines_in(db, person, id),
  }
}

// The clashes that are put to this person. Anyone who isn't an engineer watches over them all.
pub fn Viewer.own_clashes(self, checked: Section) -> List<Clash> {
  claim if clashes.have_distinct_ids(checked.lines) { are_clashes_for(result, checked, @id, @role) }

  if @role.service is none { clashes.find(checked) } else { clashes.of_engineer(checked, @id) }
}

// Whether these are the section's clashes that concern this person, each once, and no others.
pub spec fn are_clashes_for(found: [Clash], checked: Section, id: Text, role: Role) -> Bool {
  opaque
  has_all = every a in checked.lines {
    every b in checked.lines {
      if is_concerned(id, role, a, b) { clashes.reports(found, checked, a, b) }
    }
  }

  has_no_others = every clash in found {
    clash.is_real(checked)
      and clash.is_among(checked.lines)
      and is_concerned(id, role, clash.line, clash.other)
  }

  has_all and has_no_others and clashes.has_no_repeats(found)
}

spec fn is_concerned(id: Text, role: Role, a: Line, b: Line) -> Bool {
  a.engineer_id == id or b.engineer_id == id or role is not :water | :sewer | :power | :telephone
}

// Why someone may not change a line, or none if they may. The first row that matches wins.
table line_refusal(is_theirs: Bool, is_their_service: Bool, is_laid: Bool) -> Str? {
  false | _     | _     => "Only a line's own engineer can change it."
  _     | _     | true  => "That line has been laid, so it can't be changed."
  _     | false | _     => "You no longer work on that service. Ask the chief to hand the line over."
  true  | true  | false => none
}

pub fn Viewer.may_change(self, line: Line) -> Bool {
  claim result == (line.engineer_id == @id and @role.service == line.service and line.laid is none)

  line_refusal(line.engineer_id == @id, @role.service == line.service, line.is_laid()) is none
}

pub fn stored_line(db: State, _viewer: Viewer, street_id: Str, id: Str) -> Private<SavedLine> {
  db.lines.get((street_id, id)) else fail calls.not_found("That line has been removed.")
}

// Returns the caller and the line, if they may change it.
pub fn own_line(db: State, tx: Tx, street_id: Str, id: Str) -> (Viewer, SavedLine) {
  person = actor(tx)
  stored = stored_line(db, person, street_id, id)
  line = open(person, stored)
  refusal = line_refusal(
    stored.owner == person.id,
    person.role.service == line.service,
    line.laid is not none,
  )
  if refusal is some(reason) { fail calls.forbidden(reason) }
  (person, line)
}

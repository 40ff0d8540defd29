// When an engineer leaves, the chief gives their lines to another. Otherwise nobody could move
// them, and their clashes would reach only one side.
import calls
import server/backend { Request, Tx, User }
import server/members { Members }
import server/private_rows { Private }
import ../share/leaver { Leaver, are_waiting }
import ../share/roles
import ../share/services { Service }
import ./access { Viewer }
import ./account
import ./diary
import ./state { State, database, is_handover, works_on }

// The people whose lines are waiting for a handover. A query that takes `db` can't read the
// accounts, so this goes beside those that give the lines.
export query leavers(user: User, request: Request) -> List<Leaver> {
  (viewer, accounts) = (access.viewer(user), database.members())
  database.read(request, db => leavers_in(db, viewer, accounts))
}

fn leavers_in(db: State, viewer: Viewer, accounts: Members) -> List<Leaver> {
  claim every key: (Text, Text) {
    every service: Service {
      if db.lines.row(key) is some(stored) and state.is_of_service(stored, service) {
        are_waiting(result, stored.owner, service) == has_left(accounts, stored.owner, service)
      }
    }
  }

  lines = db.lines.all().values().map(stored => (stored.owner, access.open(viewer, stored).service))
  by_person(db, lines.filter(((id, service)) => not works_on(accounts.get(id), service)))
}

// `waiting` has the engineer and the service of each line.
fn by_person(db: State, waiting: [(Text, Service)]) -> List<Leaver> {
  claim every line: (Text, Service) { are_waiting(result, line.0, line.1) == waiting.has(line) }

  Set.of(waiting.map(it => it.0)).into_list().map(id => Leaver {
    id,
    name: account.name_of(db, id),
    services: Service.all.filter(service => waiting.has((id, service))),
    line_count: waiting.count(it => it.0 == id),
  })
}

// Whether this person can't sign in, or isn't an engineer of the service.
spec fn has_left(accounts: Members, id: Text, service: Service) -> Bool {
  member = accounts.get(id) else return true
  member.disabled or member.invited or roles.with_rank(member.role).service != service
}

// Hands over the lines that are of the successor's service, and returns how many those were.
export mutation hand_over(
  _: User,
  edit db: State,
  edit tx: Tx,
  leaver_id: Text,
  successor_id: Text,
) -> Int {
  // The leaver's lines of that service all go to the successor, and no other line changes hands.
  claim every key: (Text, Text) {
    if succeeds and (old db).lines.row(key) is some(was) {
      is_due = was.owner == leaver_id and state.is_of_service(was, service_of(old tx, successor_id))
      db.lines.row(key)?.owner == if is_due { successor_id } else { was.owner }
    }
  }

  chief = access.chief(tx)
  service = service_of(tx, successor_id)
  if successor_id == leaver_id { fail calls.invalid("They already have those lines.") }
  successor = account.name_of(db, successor_id)
  var count = 0
  spec at_first = db.lines
  spec first_diary = db.diary
  keys = db.lines.all().keys()
  for done, key in keys {
    invariant every any_key: (Text, Text) {
      if at_first.row(any_key) is some(was) {
        is_due = was.owner == leaver_id and state.is_of_service(was, service)
        db.lines.row(any_key)?.owner
          == if is_due and keys[..done].has(any_key) { successor_id } else { was.owner }
      }
    }

    invariant every any_key: (Text, Text) {
      (was, now) = (at_first.row(any_key), db.lines.row(any_key))
      (was is none and now is none) or is_handover(was, now)
    }

    // The diary is only added to, in the chief's name.
    invariant every any_key: (Text, Text) {
      (was, now) = (first_diary.row(any_key), db.diary.row(any_key))
      identical(was, now) or (was is none and now?.owner == tx.user_id)
    }

    stored = db.lines.get(key) else continue
    line = access.open(chief, stored)
    if stored.owner != leaver_id or line.service != service { continue }
    db.lines.put(key, Private(successor_id, line))
    diary.record(edit db, edit tx, key.0, "handed {line.tag()} to {successor}.")
    count += 1
  }

  if count == 0 {
    fail calls.invalid("They have no {service.name} lines to hand over.")
  }

  count
}

fn service_of(tx: Tx, member_id: Str) -> Service {
  refusal = calls.invalid("Choose an engineer who can sign in.", field: "successor_id")
  member = tx.members.get(member_id) else fail refusal

  // An invitation can be withdrawn, and the lines would then belong to nobody.
  if member.disabled or member.invited { fail refusal }
  roles.with_rank(member.role).service else fail refusal
}

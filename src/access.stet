// Who may see and do what. Queries and mutations get their rows from these functions, and don't
// test the user themselves.
import calls
import server/backend { Tx, User }
import ../share/roles { Role }
import ../share/standards { Standards, placeholders }
import ../share/street { Street }
import ./state { State }

// Someone whom the chief has given a role. Only this module can make one, so no query can skip the
// test.
pub check Viewer { pub readonly id: Text, pub readonly role: Role }

pub fn viewer(user: User) -> Viewer { admit(user.id, user.role) }

// A mutation goes by its Tx, since that's whom `State.rules` judges.
fn actor(tx: Tx) -> Viewer { admit(tx.user_id, tx.role) }

fn admit(id: Str, rank: Int) -> Viewer {
  role = roles.with_rank(rank)
  if role is :newcomer {
    fail calls.forbidden("You've joined. Now ask the chief engineer to give you a role.")
  }

  Viewer { id, role }
}

pub fn chief(tx: Tx) -> Viewer {
  person = actor(tx)
  if person.role is not :chief { fail calls.forbidden("Only the chief engineer can do that.") }
  person
}

// ## Standards and streets

pub fn town_standards(db: State, _viewer: Viewer) -> Standards {
  db.standards?.figures else placeholders
}

pub fn street(db: State, _viewer: Viewer, id: Str) -> Street {
  db.streets.get(id)?.details else fail calls.not_found("That street isn't in the town's plan.")
}

pub fn streets(db: State, _viewer: Viewer) -> List<(Text, Street)> {
  db.streets.all().map(row => (row.key(), row.value().details))
}

// Who may see and do what. Queries and mutations get their rows from these functions, and don't
// test the user themselves.
import calls
import server/backend { User }
import ../share/roles { Role }
import ../share/street { Street }
import ./state { State }

// Someone whom the chief has given a role. Only this module can make one, so no query can skip the
// test.
pub check Viewer { pub readonly id: Text, pub readonly role: Role }

pub fn viewer(user: User) -> Viewer {
  role = roles.with_rank(user.role)
  if role is :newcomer {
    fail calls.forbidden("You've joined. Now ask the chief engineer to give you a role.")
  }

  Viewer { id: user.id, role }
}

pub fn streets(db: State, _viewer: Viewer) -> List<(Text, Street)> {
  db.streets.all().map(row => (row.key(), row.value().details))
}

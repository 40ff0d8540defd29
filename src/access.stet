// Who may see and do what. Queries and mutations get their rows from these functions, and don't
// test the user themselves.
import server/backend { User }
import ../share/street { Street }
import ./state { State }

pub fn streets(db: State, _user: User) -> List<(Text, Street)> {
  db.streets.all().map(row => (row.key(), row.value().details))
}

// The town's streets.
import server/backend { User }
import ../share/street { Street }
import ./access
import ./state { State }

pub data ListedStreet { key id: Text, street: Street }

export query list(user: User, db: State) -> List<ListedStreet> {
  access.streets(db, access.viewer(user)).map(((id, street)) => ListedStreet { id, street })
}

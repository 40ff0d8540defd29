// Proves that a line is saved in the ground that its call names, or else not at all. Nothing here
// runs: lines are placed and edited in lines.stet.
//
// The claims are on wrappers, since on the mutations themselves they break `State.rules`' proofs.
import calls { Edit }
import server/backend { Tx, User }
import ../share/sketch { Sketch }
import ./lines
import ./state { State }

pub fn placed_line_is_where_it_was_put(
  user: User,
  edit db: State,
  edit tx: Tx,
  street_id: Text,
  plan: Sketch,
) -> Text {
  claim if succeeds { db.has_line_at((street_id, result), plan.position) }

  lines.place(user, edit db, edit tx, street_id, plan)
}

pub fn edited_line_is_where_it_was_put(
  user: User,
  edit db: State,
  edit tx: Tx,
  street_id: Text,
  id: Text,
  change: Edit<Sketch>,
) {
  claim if succeeds {
    db.has_line_at((street_id, id), change.stand_in().now.position)
  }

  _ = lines.update(user, edit db, edit tx, street_id, id, change)
}

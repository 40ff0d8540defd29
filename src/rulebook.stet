// Reading and setting the town's gaps and trench figures.
import calls { Edit }
import server/backend { Tx, User }
import ../share/standards { Standards }
import ./access
import ./account
import ./state { SavedStandards, State }

pub data Approval { name: Text, at: Moment }

// `approval` is none while the standards are still the placeholders.
pub data Rulebook { standards: Standards, approval: Approval? }

export query get(user: User, db: State) -> Rulebook {
  Rulebook {
    standards: access.town_standards(db, access.viewer(user)),
    approval: db.standards.map(saved => Approval {
      name: account.name_of(db, saved.set_by),
      at: saved.set_at,
    }),
  }
}

export mutation update(_: User, edit db: State, edit tx: Tx, change: Edit<Standards>) -> Standards {
  chief = access.chief(tx)
  figures = change.over(access.town_standards(db, chief))
  db.standards = SavedStandards { figures, set_by: chief.id, set_at: tx.now }
  figures
}

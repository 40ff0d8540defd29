// What the server saves, and the rules that it follows. Rows are held in memory, and each change is
// synced to a log on disk before the reply is sent.
import server/members
import server/saved_state
import server/store
import ../share/standards { Standards }
import ../share/street { Street }
import ../share/roles { Role }

// A form shows the message that follows each `where`.
pub type UserName = Text
  where not it.is_blank() and it.char_count() <= 100, "Enter a name of up to 100 characters."

pub data SavedStandards { figures: Standards, set_by: Text, set_at: Moment }
pub data SavedStreet { details: Street }

pub type State {
  // By user id. Show these to others, and not email addresses.
  pub names: store.Table<Text, UserName> = store.Table(),
  pub standards: SavedStandards? = none,
  pub streets: store.Table<Text, SavedStreet> = store.Table(),  // by id
}

pub State is store.Tables

pub const database = saved_state.Database<State>.new()

// Users sign in with an email address that they've shown is theirs. Their session is in a cookie.
pub const store_options: saved_state.Options = saved_state.Options {
  members: members.Options {
    token_transport: :cookie,
    names: :confirmed_emails,
    // So that a chief who leaves can be removed by another.
    top_role: Role.chief.rank,
  },
}

pub State is saved_state.Stored {
  keeps_members = true
  keeps_jobs = true
  staff_role = Role.chief.rank  // The lowest rank for an export that takes `Staff`.

  // This runs after every change, whichever mutation, job or sign-up made it. If a rule is broken,
  // nothing is saved. `proved require` has `stet prove` show that no mutation breaks that rule.
  fn rules(before: State, after: State, edit tx: saved_state.Tx) {
    State { names, standards, streets } = after
    is_chief = roles.with_rank(tx.role) is :chief

    only_own_name = names.all_changes(before.names, (member_id, _, _) => member_id == tx.user_id)
    tx.guard_rule("only the chief can set someone else's name", is_chief or only_own_name)

    same_standards = standards == before.standards
    kept_standards = tx.keeps_rule("only the chief sets the standards", is_chief or same_standards)
    proved require kept_standards

    chief_keeps_streets = streets.all_changes(before.streets, (_, _, _) => is_chief)
    kept_streets = tx.keeps_rule("only the chief changes streets", chief_keeps_streets)
    proved require kept_streets
  }
}

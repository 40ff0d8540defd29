// The rules on names and roles.
part of state

fn only_the_chief_names_others(before: State, after: State, edit tx: saved_state.Tx) {
  only_own_name =
    after.names.all_changes(before.names, (member_id, _, _) => member_id == tx.user_id)
  tx.guard_rule("only the chief can set someone else's name", is_chief(tx) or only_own_name)
}

// This is only guarded, since a proof doesn't know that a change begins with no new roles.
fn only_the_chief_gives_roles(edit tx: saved_state.Tx) {
  tx.guard_rule("only the chief gives roles", is_chief(tx) or tx.members.new_roles().is_empty())
}

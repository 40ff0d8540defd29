// The rule on diaries. What they have to say of a width or a day is with the rules on those.
part of state

fn diaries_are_only_added_to(before: State, after: State, edit tx: saved_state.Tx) {
  may_write = roles.with_rank(tx.role).takes_part()
  holds = after.diary.all_changes(before.diary, (_, old_entry, new_entry) => {
    may_write and old_entry is none and new_entry?.owner == tx.user_id
  })

  is_kept = tx.keeps_rule("a diary is only added to, in one's own name", holds)
  proved require is_kept
}

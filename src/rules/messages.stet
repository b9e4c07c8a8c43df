// Rule 7 in NOTES.md: each message is filed under its instrument's customer. access.stet goes by
// that in deciding who may read it.
part of state

fn customers_leave_others_messages_alone(before: State, after: State, edit tx: saved_state.Tx) {
  only_own_threads = after.messages.all_old_rows(before.messages, it => it.owner == tx.user_id)
    and after.messages.all_new_values(before.messages, it => it.owner, owner => owner == tx.user_id)

  tx.guard_rule("a customer can't touch another's messages", only_own_threads or is_by_staff(tx))
  if not tx.skips_proof {
    proved require if before.are_messages_filed() { only_own_threads or is_by_staff(tx) }
  }
}

fn messages_belong_to_the_customer(before: State, after: State, edit checks: saved_state.Checks) {
  are_filed = after.messages.all_changes(before.messages, ((id, _), _, now) => {
    now is none or now?.owner == after.instruments.get(id)?.owner_id
  })

  kept = checks.keeps_rule("a message belongs to its instrument's customer", are_filed)
  proved require kept
}

fn messages_go_with_their_instrument(before: State, after: State, edit checks: saved_state.Checks) {
  none_left = after.instruments.all_changes(before.instruments, (id, was, now) => {
    was is none or was?.owner_id == now?.owner_id or after.messages.count_under(id) == 0
  })

  kept = checks.keeps_rule("an instrument's messages go with it", none_left)
  proved require kept
}

// Rule 3 in NOTES.md: who may change what.
part of state

fn only_staff_rename_others(before: State, after: State, edit tx: saved_state.Tx) {
  only_own_name =
    after.names.all_changes(before.names, (member_id, _, _) => member_id == tx.user_id)
  tx.guard_rule("only staff can set someone else's name", only_own_name or is_by_staff(tx))
}

fn only_its_customer_edits_an_instrument(before: State, after: State, edit tx: saved_state.Tx) {
  only_own_details = after.instruments.all_new_values(
    before.instruments,
    it => (it.owner_id, it.name, it.description, it.figures, it.needs),
    ((owner_id, _, _, _, _)) => owner_id == tx.user_id,
  )
    and after.instruments.all_changes(before.instruments, (_, was, now) => {
      was is none or now is none or was?.owner_id == now?.owner_id
    })

  kept = tx.keeps_rule("only its customer can enter or edit an instrument", only_own_details)
  proved require kept
}

fn only_its_customer_changes_a_list(before: State, after: State, edit tx: saved_state.Tx) {
  only_own_lists = after.instruments.all_changes(before.instruments, (_, was, now) => {
    (some(earlier), some(it)) = (was, now) else return true
    it.owner_id == tx.user_id
      or it.apart_from == earlier.apart_from
      or (it.apart_from.all(id => earlier.apart_from.has(id))
        and earlier.apart_from.all(id => it.apart_from.has(id) or not after.instruments.has(id)))
  })

  kept = tx.keeps_rule("only its customer or a withdrawal changes a list", only_own_lists)
  proved require kept
}

fn customers_leave_others_in_place(before: State, after: State, edit tx: saved_state.Tx) {
  only_own_rows = after.instruments.all_changes(before.instruments, (_, was, now) => {
    earlier = was else return true
    earlier.owner_id == tx.user_id or (now is some(it) and it.deck_id == earlier.deck_id)
  })

  kept = tx.keeps_rule(
    "a customer can't move or withdraw another's instrument",
    only_own_rows or is_by_staff(tx),
  )
  proved require kept
}

fn only_staff_set_up_decks(before: State, after: State, edit tx: saved_state.Tx) {
  same_decks = after.decks.all_changes(before.decks, (_, was, now) => {
    was?.name == now?.name and was?.mass_limit == now?.mass_limit and was?.features == now?.features
  })

  kept = tx.keeps_rule("only an engineer can set up a deck", same_decks or is_by_staff(tx))
  proved require kept
}

fn only_staff_place_instruments(before: State, after: State, edit tx: saved_state.Tx) {
  none_placed =
    after.instruments.all_new_values(before.instruments, it => it.deck_id, id => id is none)
  kept = tx.keeps_rule(
    "only an engineer can put an instrument on a deck",
    none_placed or is_by_staff(tx),
  )
  proved require kept
}

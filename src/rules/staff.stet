// Rule 6 in NOTES.md: staff get no instruments. These aren't invariants, since an earlier release
// let staff have them.
part of state

fn no_owner_is_made_staff(after: State, edit tx: saved_state.Tx) {
  staff_have_none = tx.members.new_roles()
    .all(it => it.role < Role.engineer.rank() or not after.has_instruments(it.id))

  tx.guard_rule("nobody who has an instrument is made staff", staff_have_none)
}

fn staff_never_enter_instruments(before: State, after: State, edit tx: saved_state.Tx) {
  none_entered = after.instruments.all_changes(before.instruments, (_, was, _) => was is not none)
  kept = tx.keeps_rule(
    "staff can't enter an instrument",
    none_entered or not (is_by_staff(tx) or is_staff_by_now(tx)),
  )
  proved require kept
}

fn is_by_staff(tx: saved_state.Tx) -> Bool { tx.role >= Role.engineer.rank() }

// `tx.role` is from when the request began, so it misses a promotion that has been saved since.
pub fn is_staff_by_now(tx: saved_state.Tx) -> Bool {
  tx.members.get(tx.user_id) is some(member) and member.role >= Role.engineer.rank()
}

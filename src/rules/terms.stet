// Rule 2 in NOTES.md: an instrument's deck has all that it needs, and none that it lists.
part of state

fn new_terms_are_met(before: State, after: State, edit checks: saved_state.Checks) {
  terms_met = after.instruments.all_changes(before.instruments, (_, was, now) => {
    it = now else return true
    deck_id = it.deck_id else return true
    (was is some(earlier) and asks_nothing_new(earlier, it)) or after.deck_meets_terms(deck_id)
  })

  kept = checks.keeps_rule("a deck's group has its terms met", terms_met)
  proved require kept
}

fn asks_nothing_new(was: Instrument, now: Instrument) -> Bool {
  now.deck_id == was.deck_id
    and now.needs == was.needs
    and (now.apart_from == was.apart_from or now.apart_from.all(id => was.apart_from.has(id)))
}

fn needed_features_stay(before: State, after: State, edit checks: saved_state.Checks) {
  features_stay = after.decks.all_changes(before.decks, (id, was, now) => {
    was is none or was?.features == now?.features or after.deck_meets_terms(id)
  })

  kept = checks.keeps_rule("a deck keeps the features that are needed there", features_stay)
  proved require kept
}

fn lists_name_real_instruments(before: State, after: State, edit checks: saved_state.Checks) {
  lists_are_real = after.instruments.all_changes(before.instruments, (id, _, now) => match now {
    some(it) => it.apart_from.all(other => other != id and after.instruments.has(other))
    none => after.listers_of(id).is_empty()
  })

  checks.guard_rule("a list names just other instruments that are still there", lists_are_real)
}

// At a start, `before` is empty. The rules above and in limits.stet then test every row, but in a
// way that a proof can't follow. This comes after them, since they say more about what's wrong.
fn saved_decks_work_at_a_start(before: State, after: State, edit checks: saved_state.Checks) {
  all_work = before.instruments.size() > 0 or after.broken_deck() is none
  checks.guard_rule("the saved decks are within every limit", all_work)

  // Without this step, the search for the proof of a start gives up.
  prove if before.instruments.size() == 0 and checks.have_passed() {
    after.are_limits_met() and after.are_terms_met()
  }
}

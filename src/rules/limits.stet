// Rule 1 in NOTES.md: every deck is within its mass limit, and every instrument's tolerances.
part of state

fn new_groups_are_within_limits(before: State, after: State, edit checks: saved_state.Checks) {
  are_within_limits = after.instruments.all_new_values(
    before.instruments,
    it => (it.deck_id, it.figures),
    ((deck_id, _)) => if deck_id is some(id) { after.deck_meets_limits(id) } else { true },
  )

  kept = checks.keeps_rule("a deck's group is within every limit", are_within_limits)
  proved require kept
}

// A new deck needs no test, since the rule above covers whatever is put on it.
fn decks_keep_carrying_their_loads(before: State, after: State, edit checks: saved_state.Checks) {
  decks_hold = after.decks.all_changes(before.decks, (id, was, now) => match now {
    some(deck) => was is none or was?.mass_limit == deck.mass_limit or after.deck_meets_limits(id)
    none => after.is_empty_deck(id)
  })

  kept = checks.keeps_rule("a deck isn't weakened or removed under its load", decks_hold)
  proved require kept
}

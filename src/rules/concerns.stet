// Rule 5 in NOTES.md: a concern lasts until its customer answers again, or its instrument leaves.
part of state

fn concerns_outlast_rounds(before: State, after: State, edit tx: saved_state.Tx) {
  concerns_stay = after.decks.all_changes(before.decks, (deck_id, was, now) => {
    (some(old_deck), some(deck)) = (was, now) else return true
    before.instruments_on(deck_id).all(((id, it)) => {
      not old_deck.has_concern(id)
        or deck.has_concern(id)
        or (deck.answers.has(id) and it.owner_id == tx.user_id)
        or after.instruments.get(id)?.deck_id != deck_id
    })
  })

  kept =
    tx.keeps_rule("a concern stays until its customer answers again, or it leaves", concerns_stay)
  proved require kept
}

fn earlier_concerns_were_raised(before: State, after: State, edit tx: saved_state.Tx) {
  none_made_up = after.decks.all_changes(before.decks, (_, was, now) => {
    deck = now else return true
    deck.earlier_concerns.all(id => was is some(old_deck) and old_deck.has_concern(id))
  })

  kept = tx.keeps_rule("an earlier concern is one that was raised there", none_made_up)
  proved require kept
}

fn concerns_end_on_leaving(before: State, after: State, edit tx: saved_state.Tx) {
  none_follow = after.instruments.all_changes(before.instruments, (id, was, now) => {
    was?.deck_id == now?.deck_id
      or not (has_concern_on(after, was?.deck_id, id) or has_concern_on(after, now?.deck_id, id))
  })

  kept = tx.keeps_rule("a concern ends when its instrument leaves the deck", none_follow)
  proved require kept
}

fn has_concern_on(db: State, deck_id: Text?, id: Str) -> Bool {
  deck_id is some(key) and db.decks.get(key) is some(deck) and deck.has_concern(id)
}

// Rule 4 in NOTES.md: who may answer, and what clears an answer. A deck's answers are for one
// round, and a change to its group starts the next.
part of state

fn only_its_customer_answers(before: State, after: State, edit tx: saved_state.Tx) {
  only_own_answers = after.decks.all_changes(before.decks, (deck_id, was, now) => {
    deck = now else return true
    deck.answers.all((id, answer) => {
      (was is some(old_deck) and old_deck.answers.get(id) == answer)
        or (after.instruments.get(id) is some(it)
          and it.owner_id == tx.user_id
          and it.deck_id == deck_id)
    })
  })

  kept = tx.keeps_rule("only its customer can answer for an instrument", only_own_answers)
  proved require kept
}

fn staff_never_answer(before: State, after: State, edit tx: saved_state.Tx) {
  none_answered = after.decks.all_changes(before.decks, (_, was, now) => {
    deck = now else return true
    deck.answers.all((id, answer) => was is some(old_deck) and old_deck.answers.get(id) == answer)
  })

  kept = tx.keeps_rule("staff can't answer", none_answered or not is_by_staff(tx))
  proved require kept
}

fn only_a_new_round_erases_answers(before: State, after: State, edit tx: saved_state.Tx) {
  answers_stay = after.decks.all_changes(before.decks, (_, was, now) => {
    (some(old_deck), some(deck)) = (was, now) else return true
    (deck.round > old_deck.round and deck.answers.is_empty())
      or old_deck.answers.all((id, _) => deck.answers.has(id))
  })

  kept = tx.keeps_rule("an answer is only erased by a new round", answers_stay)
  proved require kept
}

fn only_a_changed_group_starts_a_round(before: State, after: State, edit tx: saved_state.Tx) {
  rounds_have_cause = after.decks.all_changes(before.decks, (id, was, now) => {
    (some(old_deck), some(deck)) = (was, now) else return true
    deck.round <= old_deck.round or has_gained(before, after, id) or has_gained(after, before, id)
  })

  kept = tx.keeps_rule("only a changed group starts a new round", rounds_have_cause)
  proved require kept
}

// Whether the deck has an instrument in `now` that it didn't have in `was`, with those figures.
fn has_gained(was: State, now: State, deck_id: Str) -> Bool {
  claim result != gains_nothing(was, now, deck_id)

  now.instruments_on(deck_id).any(((id, it)) => {
    earlier = was.instruments.get(id)
    earlier?.deck_id != deck_id or earlier?.figures != it.figures
  })
}

// If a round came again, a screen from the first time could answer for the second.
fn rounds_never_go_back(before: State, after: State, edit tx: saved_state.Tx) {
  rounds_go_up = after.decks.all_changes(before.decks, (_, was, now) => {
    (some(old_deck), some(deck)) = (was, now) else return true
    deck.round >= old_deck.round
  })

  kept = tx.keeps_rule("a deck's round never goes back", rounds_go_up)
  proved require kept
}

fn a_changed_group_clears_its_answers(before: State, after: State, edit tx: saved_state.Tx) {
  answers_cleared = after.instruments.all_changes(before.instruments, (_, was, now) => {
    (was?.figures == now?.figures and was?.deck_id == now?.deck_id)
      or (is_reopened(before, after, was?.deck_id) and is_reopened(before, after, now?.deck_id))
  })

  kept = tx.keeps_rule("new figures or companions clear a deck's answers", answers_cleared)
  proved require kept
}

// Whether this deck, if there is one, has begun a new round that nobody has answered.
fn is_reopened(before: State, after: State, deck_id: Text?) -> Bool {
  id = deck_id else return true
  deck = after.decks.get(id) else return true
  deck.answers.is_empty() and before.decks.get(id) is some(was) and deck.round > was.round
}

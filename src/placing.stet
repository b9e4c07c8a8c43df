// The changes to a deck's group that several mutations share. Each reopens the deck, and tells the
// history how many acceptances that cleared.
import server/backend { Tx }
import ../share/lander { Happening }
import ./history
import ./state { Deck, Instrument, State }

// The caller has to see to it that the deck that it joins still works.
pub fn move(edit db: State, edit tx: Tx, id: Str, instrument: Instrument, to: Text?) {
  moved = Instrument { ..instrument, deck_id: to }
  if instrument.deck_id is not none { join_or_leave(edit db, edit tx, id, instrument, :taken_off) }
  if to is not none { join_or_leave(edit db, edit tx, id, moved, :placed) }
  db.instruments.put(id, moved)
}

// Follows an edit. Figures and terms are facts about hardware, so they're never refused. If the
// deck no longer works, the instrument that changed is the one to leave.
pub fn take_off_if_unfit(edit db: State, edit tx: Tx, id: Str, was: Instrument, now: Instrument) {
  deck_id = now.deck_id else return
  has_new_terms = now.needs != was.needs or now.apart_from != was.apart_from
  if now.figures != was.figures and not db.deck_meets_limits(deck_id) {
    take_off(edit db, edit tx, id, now, :stopped_fitting)
  } else if has_new_terms and not db.deck_meets_terms(deck_id) {
    take_off(edit db, edit tx, id, now, :ruled_out)
  }
}

fn take_off(edit db: State, edit tx: Tx, id: Str, instrument: Instrument, why: Happening) {
  join_or_leave(edit db, edit tx, id, instrument, why)
  db.instruments.put(id, Instrument { ..instrument, deck_id: none })
}

// Records that an instrument joins or leaves its `deck_id`, and reopens that deck if there is one.
// Its own concern ends there. The caller saves or removes the instrument itself.
pub fn join_or_leave(edit db: State, edit tx: Tx, id: Str, instrument: Instrument, how: Happening) {
  var cleared = 0
  if instrument.deck_id is some(deck_id) {
    _ = db.decks.update(deck_id, deck => {
      cleared = reopen(edit deck)
      _ = deck.earlier_concerns.swap_remove(id)
    })
  }

  history.record(edit db, edit tx, history.subject(id, instrument), how, cleared)
}

// Records an instrument's new figures, and reopens its deck if it has one. Its own concern stays.
pub fn follow_new_figures(edit db: State, edit tx: Tx, id: Str, was: Instrument, now: Instrument) {
  var cleared = 0
  if now.deck_id is some(deck_id) {
    _ = db.decks.update(deck_id, deck => { cleared = reopen(edit deck) })
  }

  what: Happening = :changed(was.figures, now.figures)
  history.record(edit db, edit tx, history.subject(id, now), what, cleared)
}

// Starts a new round for a deck whose group has changed, in which everyone has to answer again.
// Returns how many acceptances that cleared.
fn reopen(edit deck: Deck) -> Int {
  claim deck.round > old deck.round and deck.answers.is_empty()
  claim deck.name == old deck.name and deck.mass_limit == old deck.mass_limit
  claim deck.features == old deck.features
  claim every id: Text { deck.earlier_concerns.has(id) == (old deck).has_concern(id) }
  claim every id: Text { deck.has_concern(id) == (old deck).has_concern(id) }

  acceptances = deck.answers.count((_, answer) => answer is :accepted)
  for id, answer in deck.answers {
    if answer is :concerned { deck.earlier_concerns.add(id) }
  }

  deck.round += 1
  deck.answers.clear()
  acceptances
}

// The changes to a deck's group that several mutations share.
import server/backend { Tx }
import ../share/lander { Happening }
import ./history
import ./state { Deck, Instrument, State }

// The caller has to see to it that the deck that it joins still works.
pub fn move(edit db: State, edit tx: Tx, id: Str, instrument: Instrument, to: Text?) {
  moved = Instrument { ..instrument, deck_id: to }
  if instrument.deck_id is not none { history.record(edit db, edit tx, id, instrument, :taken_off) }
  if to is not none { history.record(edit db, edit tx, id, moved, :placed) }
  regroup(edit db, instrument.deck_id, id)
  regroup(edit db, to, id)
  db.instruments.put(id, moved)
}

// Follows an edit. Figures and terms are facts about hardware, so they're never refused. If the
// deck no longer works, the instrument that changed is the one to leave.
pub fn recheck(edit db: State, edit tx: Tx, id: Str, was: Instrument, now: Instrument) {
  deck_id = now.deck_id else return
  if now.figures != was.figures {
    _ = db.decks.update(deck_id, deck => reopen(edit deck))
    if not db.deck_meets_limits(deck_id) {
      return take_off(edit db, edit tx, id, now, :stopped_fitting)
    }
  }

  has_new_terms = now.needs != was.needs or now.apart_from != was.apart_from
  if has_new_terms and not db.deck_meets_terms(deck_id) {
    take_off(edit db, edit tx, id, now, :ruled_out)
  }
}

fn take_off(edit db: State, edit tx: Tx, id: Str, instrument: Instrument, why: Happening) {
  history.record(edit db, edit tx, id, instrument, why)
  regroup(edit db, instrument.deck_id, id)
  db.instruments.put(id, Instrument { ..instrument, deck_id: none })
}

// Follows an instrument's joining or leaving this deck, if there is one. Its own concern ends
// there.
pub fn regroup(edit db: State, deck_id: Text?, instrument_id: Str) {
  id = deck_id else return
  _ = db.decks.update(id, deck => {
    reopen(edit deck)
    _ = deck.earlier_concerns.swap_remove(instrument_id)
  })
}

// Starts a new round for a deck whose group has changed, in which everyone has to answer again.
fn reopen(edit deck: Deck) {
  claim deck.round > old deck.round and deck.answers.is_empty()
  claim deck.name == old deck.name and deck.mass_limit == old deck.mass_limit
  claim deck.features == old deck.features
  claim every id: Text { deck.earlier_concerns.has(id) == (old deck).has_concern(id) }
  claim every id: Text { deck.has_concern(id) == (old deck).has_concern(id) }

  for id, answer in deck.answers {
    if answer is :concerned { deck.earlier_concerns.add(id) }
  }

  deck.round += 1
  deck.answers.clear()
}

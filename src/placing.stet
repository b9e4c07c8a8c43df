// The changes to a deck's group that several mutations share.
import ./state { Instrument, State }

// The caller has to see to it that the deck that it joins still works.
pub fn move(edit db: State, id: Str, instrument: Instrument, to: Text?) {
  reopen(edit db, instrument.deck_id)
  reopen(edit db, to)
  db.instruments.put(id, Instrument { ..instrument, deck_id: to })
}

// Starts a new round for a deck whose group has changed, in which everyone has to answer again.
fn reopen(edit db: State, deck_id: Text?) {
  id = deck_id else return
  _ = db.decks.update(id, deck => {
    deck.round += 1
    deck.answers.clear()
  })
}

// The changes to a deck's group that several mutations share.
import server/backend { Tx }
import ./history
import ./state { Instrument, State }

// The caller has to see to it that the deck that it joins still works.
pub fn move(edit db: State, edit tx: Tx, id: Str, instrument: Instrument, to: Text?) {
  moved = Instrument { ..instrument, deck_id: to }
  if instrument.deck_id is not none { history.record(edit db, edit tx, id, instrument, :taken_off) }
  if to is not none { history.record(edit db, edit tx, id, moved, :placed) }
  reopen(edit db, instrument.deck_id)
  reopen(edit db, to)
  db.instruments.put(id, moved)
}

// Follows a change to an instrument's figures. They're facts about hardware, so they're never
// refused. If the deck no longer works, the instrument that changed is the one to leave.
pub fn recheck(edit db: State, edit tx: Tx, id: Str, instrument: Instrument) {
  deck_id = instrument.deck_id else return
  reopen(edit db, deck_id)
  if not db.deck_works(deck_id) {
    history.record(edit db, edit tx, id, instrument, :stopped_fitting)
    db.instruments.put(id, Instrument { ..instrument, deck_id: none })
  }
}

// Starts a new round for a deck whose group has changed, in which everyone has to answer again.
pub fn reopen(edit db: State, deck_id: Text?) {
  id = deck_id else return
  _ = db.decks.update(id, deck => {
    deck.round += 1
    deck.answers.clear()
  })
}

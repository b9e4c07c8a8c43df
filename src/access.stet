// Who may see and do what. Queries and mutations get their rows from these functions, and don't
// test the user themselves.
import calls
import server/backend { Staff, User }
import ./state { Deck, Instrument, State }

pub fn owns(user: User, instrument: Instrument) -> Bool { instrument.owner_id == user.id }

// Everyone who is signed in sees every instrument, since any of them may become a neighbor.
pub fn instruments(db: State, _user: User) -> List<(Text, Instrument)> {
  db.instruments.all().to_list()
}

pub fn decks(db: State, _user: User) -> List<(Text, Deck)> { db.decks.all().to_list() }

pub fn deck_to_change(db: State, _staff: Staff, id: Str) -> Deck {
  db.decks.get(id) else fail calls.not_found("That deck has been removed.")
}

pub fn instrument_to_move(db: State, _staff: Staff, id: Str) -> Instrument {
  find_instrument(db, id)
}

fn find_instrument(db: State, id: Str) -> Instrument {
  db.instruments.get(id) else fail calls.not_found("That instrument has been withdrawn.")
}

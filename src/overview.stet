// The one query behind most screens. A lander has dozens of instruments and not thousands, so the
// page gets them all, and can answer "what if?" as someone types or drags.
import server/backend { User }
import ../share/lander { Answer, Deck, Instrument, Lander }
import ./access
import ./account
import ./state { State }

export query get(user: User, db: State) -> Lander { lander_for(db, user) }

pub fn lander_for(db: State, user: User) -> Lander {
  Lander {
    decks: access.decks(db, user).map(((id, saved)) => shown_deck(id, saved)),
    instruments: access.instruments(db, user)
      .map(((id, saved)) => shown_instrument(db, user, id, saved)),
  }
}

pub fn shown_instrument(db: State, user: User, id: Str, saved: state.Instrument) -> Instrument {
  Instrument {
    id,
    name: saved.name,
    description: saved.description,
    figures: saved.figures,
    customer: account.name_of(db, saved.owner_id),
    is_mine: access.owns(user, saved),
    deck_id: saved.deck_id,
    answer: answer_for(db, user, id, saved),
  }
}

fn answer_for(db: State, user: User, id: Str, saved: state.Instrument) -> Answer? {
  access.deck(db, user, try saved.deck_id).answers.get(id)
}

pub fn shown_deck(id: Str, saved: state.Deck) -> Deck {
  Deck { id, name: saved.name, mass_limit: saved.mass_limit, round: saved.round }
}

// The query behind most screens. A lander has dozens of instruments and not thousands, so the
// page gets them all, and can answer "what if?" as someone types or drags.
import server/backend { User }
import ../share/lander { Deck, Instrument, Lander }
import ./access
import ./account
import ./state { database, State }

export query get(user: User, db: State) -> Lander {
  claim if db.are_limits_met() { succeeds }
  claim if succeeds { shows(result, db, user.id) }

  lander_for(db, user)
}

// This is apart from `get`, since a query that takes `db` can't read the accounts.
export query of_disabled_customers(user: User) -> List<Text> {
  access.of_disabled_customers(database.state(), database.members(), user)
}

// Whether `lander` has every saved deck and instrument once, as it's saved, and nothing else.
pub spec fn shows(lander: Lander, db: State, user_id: Str) -> Bool {
  lander.decks.map(it => it.id) == db.decks.entries().map(it => it.0)
    and (every deck in lander.decks { shows_deck(deck, db) })
    and shows_instruments(lander.instruments, db, user_id)
}

pub spec fn shows_instruments(shown: [Instrument], db: State, user_id: Str) -> Bool {
  shown.map(it => it.id) == db.instruments.entries().map(it => it.0)
    and every instrument in shown { shows_instrument(instrument, db, user_id) }
}

spec fn shows_deck(shown: Deck, db: State) -> Bool {
  db.decks.row(shown.id) is some(saved)
    and shown.name == saved.name
    and shown.mass_limit == saved.mass_limit
    and shown.features == saved.features
    and shown.round == saved.round
}

pub spec fn shows_instrument(shown: Instrument, db: State, user_id: Str) -> Bool {
  db.instruments.row(shown.id) is some(saved)
    and shown.name == saved.name
    and shown.description == saved.description
    and shown.figures == saved.figures
    and shown.needs == saved.needs
    and shown.apart_from == saved.apart_from
    and shown.customer == (db.names.row(saved.owner_id) else "")
    and shown.is_mine == (saved.owner_id == user_id)
    and shown.deck_id == saved.deck_id
    and (if shown.deck_id is some(deck_id) { db.decks.row(deck_id) is not none })
    and shown.answer == db.answer_for(shown.id)
    and shown.has_earlier_concern == db.has_earlier_concern(shown.id)
}

// A deck is shown as agreed just when it has instruments, and each has a saved acceptance.
pub proof fn agreement_is_real(lander: Lander, db: State, user_id: Text, at: Size) {
  require shows(lander, db, user_id) and at < lander.decks.size

  spec deck_id = lander.decks[at].id
  claim if lander.groups() returns groups {
    groups[at].is_agreed()
      == ((any id: Text { db.instruments.row(id)?.deck_id == deck_id }) and every id: Text {
        if db.instruments.row(id)?.deck_id == deck_id { db.answer_for(id) is some(:accepted) }
      })
  }
}

// The group that's shown on a deck is the one that the server's rules test.
pub proof fn group_is_real(shown: [Instrument], db: State, user_id: Text, deck_id: Text) {
  require shows_instruments(shown, db, user_id)
  claim shown.filter(it => it.deck_id == deck_id).map(it => it.figures)
    == db.aboard(deck_id).map(it => it.1)

  saved = db.instruments.entries()
  prove shown.size == saved.size
  prove every i in 0..shown.size { shown[i].id == saved[i].0 }
  prove every i in 0..shown.size {
    shown[i].deck_id == saved[i].1.deck_id and shown[i].figures == saved[i].1.figures
  }

  prove every n in 0..=shown.size {
    shown[..n].filter(it => it.deck_id == deck_id).map(it => it.figures)
      == saved[..n].filter(((_, it)) => it.deck_id == deck_id).map(((_, it)) => it.figures)
  }
}

pub fn lander_for(db: State, user: User) -> Lander {
  claim if db.are_limits_met() { succeeds }
  claim if succeeds { shows(result, db, user.id) }

  prove if db.are_limits_met() {
    every (id, saved) in db.instruments.entries() {
      db.instruments.row(id) == saved
        and if saved.deck_id is some(deck_id) { db.decks.row(deck_id) is not none }
    }
  }

  Lander {
    decks: access.decks(db, user).map(((id, saved)) => shown_deck(id, saved)),
    instruments: access.instruments(db, user)
      .map(((id, saved)) => shown_instrument(db, user, id, saved)),
  }
}

pub fn shown_instrument(db: State, user: User, id: Str, saved: state.Instrument) -> Instrument {
  deck = deck_of(db, user, saved)
  Instrument {
    id,
    name: saved.name,
    description: saved.description,
    figures: saved.figures,
    needs: saved.needs,
    apart_from: saved.apart_from,
    customer: account.name_of(db, saved.owner_id),
    is_mine: access.owns(user, saved),
    deck_id: saved.deck_id,
    answer: deck?.answers.get(id),
    has_earlier_concern: deck is some(it) and it.earlier_concerns.has(id),
  }
}

fn deck_of(db: State, user: User, saved: state.Instrument) -> state.Deck? {
  access.deck(db, user, try saved.deck_id)
}

pub fn shown_deck(id: Str, saved: state.Deck) -> Deck {
  Deck {
    id,
    name: saved.name,
    mass_limit: saved.mass_limit,
    features: saved.features,
    round: saved.round,
  }
}

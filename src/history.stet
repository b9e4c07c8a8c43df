// What has happened to each instrument and deck, so that anyone can see why an acceptance has gone.
import server/backend { Tx, User }
import ../share/lander { Happening }
import ./access
import ./account
import ./state { Event, Instrument, State }

// What an entry is about: an instrument and any deck that it's on, or just a deck.
pub data Subject { instrument_id: Text? = none, instrument_name: Text = "", deck_id: Text? }

pub fn subject(id: Str, instrument: Instrument) -> Subject {
  Subject { instrument_id: id, instrument_name: instrument.name, deck_id: instrument.deck_id }
}

// Whatever reopens a deck is told by placing.stet how many acceptances it cleared, and passes that.
pub fn record(edit db: State, edit tx: Tx, about: Subject, what: Happening, cleared: Int = 0) {
  Subject { instrument_id, instrument_name, deck_id } = about
  deck = if deck_id is some(id) { db.decks.get(id) } else { none }
  db.events.insert(tx.new_id(), Event {
    at: tx.now,
    actor_id: tx.user_id,
    what,
    instrument_id,
    instrument_name,
    deck_id,
    deck_name: deck?.name else "",
    cleared,
  })
}

pub data Entry {
  key id: Text,
  at: Moment,
  actor: Text,
  what: Happening,
  instrument: Text,
  deck: Text,
  cleared: Int,
}

// `next` is what to pass as `before` for the following page, if there is one.
pub data HistoryPage { entries: List<Entry>, next: Text? }

const page_size = 8

// Gives the newest first. `about` is an instrument's id or a deck's, or none for the whole lander.
export query recent(user: User, db: State, about: Text?, before: Text?) -> HistoryPage {
  page = access.events(db, user, about, before else "", page_size)
  HistoryPage { entries: page.items.map(((id, event)) => shown(db, id, event)), next: page.next }
}

fn shown(db: State, id: Str, event: Event) -> Entry {
  Entry {
    id,
    at: event.at,
    actor: account.name_of(db, event.actor_id),
    what: event.what,
    instrument: event.instrument_name,
    deck: event.deck_name,
    cleared: event.cleared,
  }
}

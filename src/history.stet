// What has happened to each instrument and deck, so that anyone can see why an acceptance has gone.
import server/backend { Tx, User }
import ../share/lander { Happening }
import ./access
import ./account
import ./state { Event, Instrument, State }

// Call this before the deck is reopened, while it still has the acceptances that will be cleared.
pub fn record(edit db: State, edit tx: Tx, id: Str, instrument: Instrument, what: Happening) {
  deck = if instrument.deck_id is some(deck_id) { db.decks.get(deck_id) } else { none }
  acceptances = deck?.answers.count((_, answer) => answer is :accepted) else 0
  db.events.insert(tx.new_id(), Event {
    at: tx.now,
    actor_id: tx.user_id,
    what,
    instrument_id: id,
    instrument_name: instrument.name,
    deck_id: instrument.deck_id,
    deck_name: deck?.name else "",
    cleared: if what is :answered(_) | :needs_changed(_, _) | :list_changed(_, _) {
      0
    } else {
      acceptances
    },
  })
}

pub fn record_of_deck(edit db: State, edit tx: Tx, id: Str, name: Str, what: Happening) {
  db.events.insert(tx.new_id(), Event {
    at: tx.now,
    actor_id: tx.user_id,
    what,
    instrument_id: none,
    instrument_name: "",
    deck_id: id,
    deck_name: name,
    cleared: 0,
  })
}

pub data Entry {
  key id: Text,
  at: Moment,
  actor: Text,
  what: Happening,
  instrument: Text,
  deck: Text,
  cleared: Int,
}

// `next` is what to pass as `before` for the following page, if there is one.
pub data HistoryPage { entries: List<Entry>, next: Text? }

const page_size = 8

// Gives the newest first. `about` is an instrument's id or a deck's, or none for the whole lander.
export query recent(user: User, db: State, about: Text?, before: Text?) -> HistoryPage {
  page = access.events(db, user, about, before else "", page_size)
  HistoryPage { entries: page.items.map(((id, event)) => shown(db, id, event)), next: page.next }
}

fn shown(db: State, id: Str, event: Event) -> Entry {
  Entry {
    id,
    at: event.at,
    actor: account.name_of(db, event.actor_id),
    what: event.what,
    instrument: event.instrument_name,
    deck: event.deck_name,
    cleared: event.cleared,
  }
}

// Who may see and do what. Queries and mutations get their rows from these functions, and don't
// test the user themselves.
import calls
import server/backend { Staff, Tx, User }
import server/members { Members }
import server/private_rows { Private }
import server/store
import ./account
import ./roles { Role }
import ./state { Deck, Event, Instrument, Message, State }

fn is_staff(user: User) -> Bool { user.role >= Role.engineer.rank() }

pub fn owns(user: User, saved: Instrument) -> Bool { saved.owner_id == user.id }

// ## Instruments

// Everyone who is signed in sees every instrument, since any of them may become a neighbor.
pub fn instruments(db: State, _user: User) -> List<(Text, Instrument)> {
  db.instruments.all().to_list()
}

// The ids of the instruments whose customers are disabled. Only staff are told.
pub fn of_disabled_customers(db: State, accounts: Members, user: User) -> List<Text> {
  claim result.is_empty() or user.role >= Role.engineer.rank()

  if not is_staff(user) { return [] }
  instruments(db, user)
    .filter(((_, it)) => accounts.get(it.owner_id) is some(member) and member.disabled)
    .map(it => it.0)
}

// These two see to it that staff have nothing of their own to accept.
pub fn check_is_customer(user: User, tx: Tx) {
  if is_staff(user) or state.is_staff_by_now(tx) {
    fail calls.forbidden("Only a customer can enter an instrument.")
  }
}

pub fn check_may_have_role(db: State, id: Str, role: Role) {
  claim succeeds == (role is :customer or not db.has_instruments(id))

  if role is not :customer and db.has_instruments(id) {
    fail calls.invalid(
      "{account.name_of(db, id)} has an instrument, so can't be made an engineer or an admin until it's withdrawn."
    )
  }
}

pub type Action = update | answer | move | withdraw | discuss

// The first row that matches wins.
table refusal(action: Action, is_owner: Bool, is_engineer: Bool) -> Str? {
  :move                 | _    | true  => none
  :move                 | _    | false => "Only an engineer can move an instrument."
  :answer               | true | true  => "You can't answer while you're an engineer or an admin."
  _                     | true | _     => none
  :withdraw or :discuss | _    | true  => none
  :answer               | _    | _     => "Only its own customer can answer for an instrument."
  _                     | _    | _     => "That isn't your instrument."
}

// Returns the instrument if `user` may do `action` to it. Otherwise the page shows why they may
// not.
pub fn instrument(db: State, user: User, id: Str, action: Action) -> Instrument {
  saved = db.instruments.get(id) else fail calls.not_found("That instrument has been withdrawn.")
  if refusal(action, owns(user, saved), is_staff(user)) is some(reason) {
    fail calls.forbidden(reason)
  }

  saved
}

// ## Decks

pub fn decks(db: State, _user: User) -> List<(Text, Deck)> { db.decks.all().to_list() }

pub fn deck(db: State, _user: User, id: Str) -> Deck {
  db.decks.get(id) else fail calls.not_found("That deck has been removed.")
}

pub fn deck_to_change(db: State, staff: Staff, id: Str) -> Deck {
  deck(db, User.of_staff(staff), id)
}

// ## History

// Everyone who is signed in sees all of it, so it has nothing from the messages.
pub fn events(
  db: State,
  _user: User,
  about: Text?,
  cursor: Str,
  size: Size,
) -> store.Page<(Text, Event)> {
  match about {
    some(subject) => db.events
      .all_with_key(it => it.about, subject)
      .reversed()
      .page(cursor, size, (id, event) => (id, event))
    none => db.events.all().reversed().page(cursor, size, (id, event) => (id, event))
  }
}

pub fn last_concern_raised(db: State, _user: User, instrument_id: Str) -> Event? {
  db.events.all_with_key(it => it.concern, instrument_id).reversed().limit(1).values().first()
}

// ## Messages

pub spec fn may_discuss(db: State, user: User, id: Str) -> Bool {
  db.instruments.row(id) is some(it)
    and (it.owner_id == user.id or user.role >= Role.engineer.rank())
}

pub fn can_discuss(db: State, user: User, id: Str) -> Bool {
  claim result == may_discuss(db, user, id)

  db.instruments.get(id) is some(it) and refusal(:discuss, owns(user, it), is_staff(user)) is none
}

pub fn messages(db: State, user: User, instrument_id: Str) -> List<Message> {
  claim if db.are_messages_filed() { result.is_empty() or may_discuss(db, user, instrument_id) }
  claim if db.are_messages_filed() and may_discuss(db, user, instrument_id) {
    result.size == db.messages.count_under(instrument_id)
  }

  thread = db.messages.all().under(instrument_id).values()
  prove if db.are_messages_filed() {
    every stored in thread { db.instruments.row(instrument_id)?.owner_id == stored.owner }
  }

  thread.filter_map(stored => open_message(user, stored))
}

pub fn last_message(db: State, user: User, instrument_id: Str) -> Message? {
  claim if db.are_messages_filed() { result is none or may_discuss(db, user, instrument_id) }

  last = db.messages.count_under(instrument_id) - 1
  open_message(user, try db.messages.get((instrument_id, last)))
}

pub fn last_reason(db: State, user: User, instrument_id: Str) -> Message? {
  last = db.messages.all_with_key(it => it.reason, instrument_id).reversed().limit(1).values()
  open_message(user, try last.first())
}

// The message with this event's author and time, if its thread has exactly one.
pub fn only_message_with(db: State, user: User, event: Event) -> Message? {
  key = (try event.instrument_id, event.actor_id, event.at)
  [only] = db.messages.all_with_key(it => it.written, key).limit(2).values() else return none
  open_message(user, only)
}

pub fn open_message(user: User, stored: Private<Message>) -> Message? {
  claim (result is not none) == (stored.owner == user.id or user.role >= Role.engineer.rank())

  stored.read(private_rows.read_as(if is_staff(user) { stored.owner } else { user.id }))
}

// What a customer and the engineers write to each other about an instrument.
import server/backend { Tx, User }
import server/private_rows { Private }
import ./access
import ./account
import ./state { Instrument, State }

pub type MessageText = state.MessageText

pub data Message { author: Text, is_from_customer: Bool, text: Text, at: Moment }

// Gives the oldest first.
export query thread(user: User, db: State, id: Text) -> List<Message> {
  claim succeeds == access.may_discuss(db, user, id)

  instrument = access.instrument(db, user, id, :discuss)
  access.messages(db, user, id).map(saved => shown(db, instrument, saved))
}

pub data Latest { key instrument_id: Text, instrument: Text, message: Message }

// The last message of each thread that the user may read, newest first.
export query latest(user: User, db: State) -> List<Latest> {
  claim if succeeds and db.are_messages_filed() {
    every it in result { access.may_discuss(db, user, it.instrument_id) }
  }

  var found = List<Latest>()
  for (id, instrument) in access.instruments(db, user) {
    invariant if db.are_messages_filed() {
      every it in found { access.may_discuss(db, user, it.instrument_id) }
    }

    if access.last_message(db, user, id) is some(saved) {
      found.push(Latest {
        instrument_id: id,
        instrument: instrument.name,
        message: shown(db, instrument, saved),
      })
    }
  }

  found.sorted_by(it => it.message.at).reversed()
}

// What the customer wrote on raising this instrument's latest concern, if the user may read it.
pub fn reason(db: State, user: User, id: Str) -> Text? {
  claim result is none or access.may_discuss(db, user, id)

  if not access.can_discuss(db, user, id) { return none }
  if access.last_reason(db, user, id) is some(marked) { return marked.text }

  // Earlier releases marked no message, but gave a reason the same author and time as its entry in
  // the history. If a second message has those too, there's no telling which it was.
  access.only_message_with(db, user, try access.last_concern_raised(db, user, id))?.text
}

export mutation send(user: User, edit db: State, edit tx: Tx, id: Text, text: MessageText) {
  claim succeeds == access.may_discuss(old db, user, id)
  claim if succeeds { is_appended(old db, db, tx, id, text, false) }

  append(edit db, tx, id, access.instrument(db, user, id, :discuss), text)
}

// A thread numbers its own messages. With `tx.new_id`, the gaps in public ids would count them.
pub fn append(
  edit db: State,
  tx: Tx,
  id: Str,
  instrument: Instrument,
  text: MessageText,
  is_reason: Bool = false,
) {
  message = state.Message { author_id: tx.user_id, text, at: tx.now, is_reason }
  db.messages.insert((id, db.messages.count_under(id)), Private(instrument.owner_id, message))
}

// Whether just this message has been added, at the end of the instrument's thread.
pub spec fn is_appended(
  before: State,
  after: State,
  tx: Tx,
  id: Text,
  text: MessageText,
  is_reason: Bool,
) -> Bool {
  key = (id, before.messages.count_under(id))
  message = state.Message { author_id: tx.user_id, text, at: tx.now, is_reason }
  before.instruments.row(id) is some(instrument)
    and after.messages.row(key) == Private(instrument.owner_id, message)
    and after.messages.differs_only_at(before.messages, key)
}

fn shown(db: State, instrument: Instrument, saved: state.Message) -> Message {
  Message {
    author: account.name_of(db, saved.author_id),
    is_from_customer: saved.author_id == instrument.owner_id,
    text: saved.text,
    at: saved.at,
  }
}

// Proofs that a customer's replies don't depend on another customer's messages. Each asks the same
// thing before and after one of those is added, replaced or removed. Nothing calls them.
import server/backend { User }
import server/private_rows { Private }
import ./history
import ./messages
import ./overview
import ./roles { Role }
import ./state { Message, State }

// `message` is none to remove the one at that position.
pub data Secret { instrument_id: Text, position: Int, message: Message? }

pub fn lander_keeps_secret(edit db: State, user: User, secret: Secret) -> ProofOnly<Bool>
    fails nothing {
  claim result

  before = outcome(() => overview.get(user, db))
  change_anothers_message(edit db, user, secret)
  after = outcome(() => overview.get(user, db))
  proof_only(identical(before, after))
}

pub fn history_keeps_secret(
  edit db: State,
  user: User,
  secret: Secret,
  about: Text?,
  cursor: Text?,
) -> ProofOnly<Bool> fails nothing {
  claim result

  before = outcome(() => history.recent(user, db, about, cursor))
  change_anothers_message(edit db, user, secret)
  after = outcome(() => history.recent(user, db, about, cursor))
  proof_only(identical(before, after))
}

pub fn thread_keeps_secret(edit db: State, user: User, secret: Secret) -> ProofOnly<Bool>
    fails nothing {
  claim result

  before = outcome(() => messages.thread(user, db, secret.instrument_id))
  change_anothers_message(edit db, user, secret)
  after = outcome(() => messages.thread(user, db, secret.instrument_id))
  proof_only(identical(before, after))
}

fn change_anothers_message(edit db: State, user: User, secret: Secret) {
  instrument = db.instruments.get(secret.instrument_id) else return
  if instrument.owner_id == user.id or user.role >= Role.engineer.rank() { return }
  key = (secret.instrument_id, secret.position)
  match secret.message {
    some(message) => db.messages.put(key, Private(instrument.owner_id, message))
    none => db.messages.remove(key)
  }
}

// A refusal could give the secret away too.
type Outcome<T, E> = replied(T) | refused(E)

fn outcome<T, E>(ask: fn() -> T fails E) -> Outcome<T, E> {
  :replied(ask() catch refusal { return :refused(refusal) })
}

// How a customer answers for their instrument's companions.
import calls { Seen }
import server/backend { Tx, User }
import ../share/lander { Answer, Question }
import ./access
import ./history
import ./messages { MessageText }
import ./roles { Role }
import ./state { State }

export mutation accept(user: User, edit db: State, edit tx: Tx, seen: Seen<Question>) {
  claim succeeds == is_asked(old db, user, seen.value)
  claim if succeeds { is_answered(db, seen.value, :accepted) }
  claim keeps_other_answers(old db, db, seen.value.instrument_id)

  give(edit db, edit tx, user, seen, :accepted)
}

// The neighbors see that there's a concern, but only the engineers see the reason.
export mutation raise_concern(
  user: User,
  edit db: State,
  edit tx: Tx,
  seen: Seen<Question>,
  reason: MessageText,
) {
  claim succeeds == is_asked(old db, user, seen.value)
  claim if succeeds { is_answered(db, seen.value, :concerned) }
  claim keeps_other_answers(old db, db, seen.value.instrument_id)
  claim if succeeds {
    is_new = (old db).answer_for(seen.value.instrument_id) is not some(:concerned)
    messages.is_appended(old db, db, tx, seen.value.instrument_id, reason, is_new)
  }

  id = seen.value.instrument_id
  give(edit db, edit tx, user, seen, :concerned)

  // If the concern already stands, this is just one more message about it.
  is_reason = seen.value.answer is not some(:concerned)
  messages.append(
    edit db,
    tx,
    id,
    access.instrument(db, user, id, :discuss),
    reason,
    is_reason: is_reason,
  )
}

fn give(edit db: State, edit tx: Tx, user: User, seen: Seen<Question>, answer: Answer) {
  id = seen.value.instrument_id
  instrument = access.instrument(db, user, id, :answer)
  deck_id = instrument.deck_id else fail calls.invalid("{instrument.name} is no longer on a deck.")
  var deck = access.deck(db, user, deck_id)
  seen.check_unchanged(
    Question { instrument_id: id, deck_id, round: deck.round, answer: deck.answers.get(id) },
    message: "This deck has changed since you looked. Check it, and answer again.",
  )

  if deck.answers.get(id) == answer { return }
  history.record(edit db, edit tx, history.subject(id, instrument), :answered(answer))
  deck.answers[id] = answer
  _ = deck.earlier_concerns.swap_remove(id)
  db.decks.put(deck_id, deck)
}

// Whether this is what an up-to-date screen would be asking them. It asks staff nothing.
spec fn is_asked(db: State, user: User, question: Question) -> Bool {
  user.role < Role.engineer.rank()
    and db.instruments.row(question.instrument_id) is some(instrument)
    and instrument.owner_id == user.id
    and instrument.deck_id == question.deck_id
    and db.decks.row(question.deck_id) is some(deck)
    and deck.round == question.round
    and deck.answers.get(question.instrument_id) == question.answer
}

// A new answer takes the place of any earlier concern.
spec fn is_answered(db: State, question: Question, answer: Answer) -> Bool {
  db.decks.row(question.deck_id) is some(deck)
    and deck.round == question.round
    and deck.answers.get(question.instrument_id) == answer
    and (question.answer == answer or not deck.earlier_concerns.has(question.instrument_id))
}

// The rules in state.stet would let a customer's answer count for their other instruments too.
spec fn keeps_other_answers(before: State, after: State, id: Str) -> Bool {
  every other: Text {
    other == id
      or (after.answer_for(other) == before.answer_for(other)
        and after.has_earlier_concern(other) == before.has_earlier_concern(other))
  }
}

// A plan is a list of moves that an engineer is trying out, or proposing.
import json { Json }
import ./lander { Instrument, Lander }

// `to` is a deck's id, or none to take the instrument off its deck.
pub data Move { instrument_id: Text, to: Text? }

pub Move is Json

pub fn destination(instrument: Instrument, moves: [Move]) -> Text? {
  claim if any move in moves { move.instrument_id == instrument.id } {
    any move in moves { move.instrument_id == instrument.id and move.to == result }
  } else {
    result == instrument.deck_id
  }

  move = moves.last_where(it => it.instrument_id == instrument.id) else return instrument.deck_id
  move.to
}

// Whether an instrument leaves this deck or joins it.
pub spec fn changes_group(now: Lander, moves: [Move], deck_id: Text) -> Bool {
  any it in now.instruments {
    (it.deck_id == deck_id) != (destination(it, moves) == deck_id)
  }
}

pub spec fn is_asked_again(instrument: Instrument, now: Lander, moves: [Move]) -> Bool {
  destination(instrument, moves) != instrument.deck_id or any deck in now.decks {
    instrument.deck_id == deck.id and changes_group(now, moves, deck.id)
  }
}

// What a plan does to the instruments. Both `preview` and the server's `propose` claim to give
// this.
pub spec fn outcome(now: Lander, moves: [Move]) -> [Instrument] {
  now.instruments.map(it => Instrument {
    ..it,
    deck_id: destination(it, moves),
    answer: if is_asked_again(it, now, moves) { none } else { it.answer },
    has_earlier_concern: destination(it, moves) == it.deck_id
      and (it.has_earlier_concern
        or (it.answer is some(:concerned) and is_asked_again(it, now, moves))),
  })
}

// The lander as it would be after these moves.
pub fn preview(now: Lander, moves: [Move]) -> Lander {
  claim result.decks == now.decks
  claim result.instruments == outcome(now, moves)

  asked_again = affected(now, moves).instruments
  instruments = now.instruments.map(it => {
    if not asked_again.has(it) { return copy it }
    deck_id = destination(it, moves)
    has_earlier_concern = it.has_concern() and deck_id == it.deck_id
    Instrument { ..it, deck_id, answer: none, has_earlier_concern }
  })

  Lander { decks: now.decks, instruments }
}

// The part of the lander that a plan depends on: the instruments that move, the decks that they
// leave or join, and everything else on those decks.
pub fn affected(now: Lander, moves: [Move]) -> Lander {
  claim result.decks == now.decks.filter(it => changes_group(now, moves, it.id))
  claim result.instruments == now.instruments.filter(it => is_asked_again(it, now, moves))

  // So its acceptances are those that the plan clears.
  claim result.acceptances()
    == now.instruments.count(it => it.answer is some(:accepted))
      - outcome(now, moves).count(it => it.answer is some(:accepted))

  moving = now.instruments.filter(it => destination(it, moves) != it.deck_id)
  ends = moving.map(it => it.deck_id) + moving.map(it => destination(it, moves))
  prove every deck in now.decks { ends.has(deck.id) == changes_group(now, moves, deck.id) }
  decks = now.decks.filter(deck => ends.has(deck.id))
  instruments =
    now.instruments.filter(it => moving.has(it) or decks.any(deck => it.deck_id == deck.id))
  Lander { decks, instruments }
}

// Leaves out the moves that other people's changes have made pointless or impossible.
pub fn still_to_make(now: Lander, moves: [Move]) -> List<Move> {
  moves.filter(move => {
    now.instrument(move.instrument_id) is some(instrument)
      and instrument.deck_id != move.to
      and (move.to is none or now.decks.any(deck => move.to == deck.id))
  })
}

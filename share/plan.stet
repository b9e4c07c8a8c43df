// A plan is a list of moves that an engineer is trying out, or proposing.
import ./lander { Instrument, Lander }

// `to` is a deck's id, or none to take the instrument off its deck.
pub data Move { instrument_id: Text, to: Text? }

fn destination(instrument: Instrument, moves: [Move]) -> Text? {
  move = moves.last_where(it => it.instrument_id == instrument.id) else return instrument.deck_id
  move.to
}

// The lander as it would be after these moves.
pub fn preview(now: Lander, moves: [Move]) -> Lander {
  asked_again = affected(now, moves).instruments
  var planned = copy now
  for edit instrument in planned.instruments {
    if asked_again.has(instrument) { instrument.answer = none }
    instrument.deck_id = destination(instrument, moves)
  }

  planned
}

// The part of the lander that a plan depends on: the instruments that move, the decks that they
// leave or join, and everything else on those decks.
pub fn affected(now: Lander, moves: [Move]) -> Lander {
  moving = now.instruments.filter(it => destination(it, moves) != it.deck_id)
  ends = moving.map(it => it.deck_id) + moving.map(it => destination(it, moves))
  decks = now.decks.filter(deck => ends.has(deck.id))
  instruments =
    now.instruments.filter(it => moving.has(it) or decks.any(deck => it.deck_id == deck.id))
  Lander { decks, instruments }
}

// Leaves out the moves that other people's changes have made pointless or impossible.
pub fn still_to_make(now: Lander, moves: [Move]) -> List<Move> {
  moves.filter(move => {
    now.instrument(move.instrument_id) is some(instrument)
      and instrument.deck_id != move.to
      and (move.to is none or now.decks.any(deck => move.to == deck.id))
  })
}

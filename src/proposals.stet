// How an engineer proposes deck groups.
import calls { Seen }
import server/backend { Staff, Tx, User }
import ../share/lander { Lander }
import ../share/plan { Move }
import ./access
import ./overview
import ./placing
import ./state { State }

// Only the groups that the moves end with have to fit, so two full decks can swap instruments. A
// refusal undoes all the moves. `seen` is what `plan.affected` gave the engineer.
export mutation propose(
  staff: Staff,
  edit db: State,
  edit tx: Tx,
  seen: Seen<Lander>,
  moves: List<Move>,
) {
  user = User.of_staff(staff)
  seen.check_unchanged(
    plan.affected(overview.lander_for(db, user), moves),
    message: "These decks have changed since you looked. Check the plan, and propose it again.",
  )

  if Set.of(moves.map(it => it.instrument_id)).size < moves.size {
    fail calls.invalid("A proposal can only move an instrument once.")
  }

  spec start = db.decks
  for move in moves {
    // A deck may be reopened by several moves, and its round only ever goes up.
    invariant every id: Text {
      if db.decks.row(id) is some(deck) { start.row(id) is some(was) and deck.round >= was.round }
    }

    instrument = access.instrument(db, user, move.instrument_id, :move)
    if move.to is some(deck_id) { _ = access.deck_to_change(db, staff, deck_id) }
    if instrument.deck_id != move.to {
      placing.move(edit db, edit tx, move.instrument_id, instrument, move.to)
    }
  }

  if db.broken_deck() is some(deck_id) { fail misfit(overview.lander_for(db, user), deck_id) }
}

fn misfit(planned: Lander, deck_id: Str) -> calls.CallError {
  group = planned.group(deck_id) else panic("the lander has every deck")
  calls.invalid(
    "That doesn't work on {group.deck.name}. {group.problems().map(it => it.text).join(" ")}"
  )
}

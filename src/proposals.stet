// How an engineer proposes deck groups.
import calls { Seen }
import server/backend { Staff, Tx, User }
import ../share/fit
import ../share/lander { Deck, Instrument, Lander }
import ../share/plan { Move }
import ./access
import ./overview
import ./placing
import ./roles { Role }
import ./state { State }

part proofs/proposals

// Only the groups that the moves end with have to fit, so two full decks can swap instruments. A
// refusal undoes all the moves. `seen` is what `plan.affected` gave the engineer.
export mutation propose(
  staff: Staff,
  edit db: State,
  edit tx: Tx,
  seen: Seen<Lander>,
  moves: List<Move>,
) {
  spec caller = User.of_staff(staff)

  // An engineer's plan is accepted if its preview works.
  claim if caller.role >= Role.engineer.rank()
      and overview.lander_for(old db, caller) returns shown {
    if is_sound(moves, seen.value, shown, old db) { succeeds }
  }

  // No other plan is, and what's saved is what the preview showed.
  claim if succeeds and overview.lander_for(old db, caller) returns shown {
    is_sound(moves, seen.value, shown, old db)
      and overview.shows_instruments(plan.outcome(shown, moves), db, caller.id)
  }

  user = User.of_staff(staff)
  current = overview.lander_for(db, user)
  seen.check_unchanged(
    plan.affected(current, moves),
    message: "These decks have changed since you looked. Check the plan, and propose it again.",
  )

  if not names_each_once(moves) {
    fail calls.invalid("A proposal can only move an instrument once.")
  }

  make_moves(edit db, edit tx, staff, moves)
  proof preview_comes_true(old db, db, current, moves, user.id)
  if db.broken_deck() is some(deck_id) { fail misfit(overview.lander_for(db, user), deck_id) }
}

// Whether the plan is up to date, its moves can be made, and every deck would then work.
spec fn is_sound(moves: [Move], seen: Lander, shown: Lander, db: State) -> Bool {
  seen == plan.affected(shown, moves)
    and are_possible(moves, db)
    and all_fit(shown.decks, plan.outcome(shown, moves))
    and all_meet_terms(shown.decks, plan.outcome(shown, moves))
}

spec fn are_possible(moves: [Move], db: State) -> Bool {
  moves.all_distinct(it => it.instrument_id) and every move in moves {
    db.instruments.row(move.instrument_id) is not none
      and if move.to is some(deck_id) { db.decks.row(deck_id) is not none }
  }
}

spec fn all_fit(decks: [Deck], instruments: [Instrument]) -> Bool {
  every deck in decks {
    fit.is_within_limits(
      instruments.filter(it => it.deck_id == deck.id).map(it => it.figures),
      deck.mass_limit,
    )
  }
}

spec fn all_meet_terms(decks: [Deck], instruments: [Instrument]) -> Bool {
  every deck in decks {
    lander.meets_terms(deck, instruments.filter(it => it.deck_id == deck.id))
  }
}

fn names_each_once(moves: [Move]) -> Bool {
  claim result == moves.all_distinct(it => it.instrument_id)

  var named = Set<Text>()
  for at, move in moves {
    invariant every id: Text {
      named.has(id) == any it in moves[..at] { it.instrument_id == id }
    }

    if named.has(move.instrument_id) { return false }
    named.add(move.instrument_id)
  }

  true
}

fn make_moves(edit db: State, edit tx: Tx, staff: Staff, moves: [Move]) {
  proved require moves.all_distinct(it => it.instrument_id)
  claim if User.of_staff(staff).role >= Role.engineer.rank() and are_possible(moves, old db) {
    succeeds
  }

  claim if succeeds { are_possible(moves, old db) }
  claim if succeeds {
    are_made(moves, old db, db)
      and reopens_changed_decks(old db, db)
      and carries_concerns(old db, db)
      and keeps_ids_and_names(old db, db)
      and keeps_history(old db, db)
  }

  for at, move in moves {
    invariant are_made(moves[..at], old db, db)
    invariant reopens_changed_decks(old db, db)
    invariant carries_concerns(old db, db)
    invariant keeps_history(old db, db)

    instrument = access.instrument(db, User.of_staff(staff), move.instrument_id, :move)
    prove (old db).instruments.row(move.instrument_id) == instrument
    if move.to is some(deck_id) { _ = access.deck_to_change(db, staff, deck_id) }
    if instrument.deck_id != move.to {
      placing.move(edit db, edit tx, move.instrument_id, instrument, move.to)
    }
  }
}

fn misfit(planned: Lander, deck_id: Str) -> calls.CallError {
  group = planned.group(deck_id) else panic("the lander has every deck")
  calls.invalid(
    "That doesn't work on {group.deck.name}. {group.problems().map(it => it.text).join(" ")}"
  )
}

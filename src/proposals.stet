// How an engineer proposes deck groups.
import calls { Seen }
import server/backend { Staff, Tx, User }
import ../share/fit
import ../share/lander { Deck, Instrument, Lander }
import ../share/plan { Move }
import ./access
import ./overview
import ./placing
import ./roles { Role }
import ./state { State }

part proofs/proposals

// Only the groups that the moves end with have to fit, so two full decks can swap instruments. A
// refusal undoes all the moves. `seen` is what `plan.affected` gave the engineer.
export mutation propose(
  staff: Staff,
  edit db: State,
  edit tx: Tx,
  seen: Seen<Lander>,
  moves: List<Move>,
) {
  spec caller = User.of_staff(staff)

  // An engineer's plan is accepted if its preview works.
  claim if caller.role >= Role.engineer.rank()
      and overview.lander_for(old db, caller) returns shown {
    if is_sound(moves, seen.value, shown, old db) { succeeds }
  }

  // No other plan is, and what's saved is what the preview showed.
  claim if succeeds and overview.lander_for(old db, caller) returns shown {
    is_sound(moves, seen.value, shown, old db)
      and overview.shows_instruments(plan.outcome(shown, moves), db, caller.id)
  }

  user = User.of_staff(staff)
  current = overview.lander_for(db, user)
  seen.check_unchanged(
    plan.affected(current, moves),
    message: "These decks have changed since you looked. Check the plan, and propose it again.",
  )

  if not names_each_once(moves) {
    fail calls.invalid("A proposal can only move an instrument once.")
  }

  make_moves(edit db, edit tx, staff, moves)
  proof preview_comes_true(old db, db, current, moves, user.id)
  if db.broken_deck() is some(deck_id) { fail misfit(overview.lander_for(db, user), deck_id) }
}

spec fn is_sound(moves: [Move], seen: Lander, shown: Lander, db: State) -> Bool {
  seen == plan.affected(shown, moves)
    and are_possible(moves, db)
    and all_fit(shown.decks, plan.outcome(shown, moves))
}

spec fn are_possible(moves: [Move], db: State) -> Bool {
  moves.all_distinct(it => it.instrument_id) and every move in moves {
    db.instruments.row(move.instrument_id) is not none
      and if move.to is some(deck_id) { db.decks.row(deck_id) is not none }
  }
}

spec fn all_fit(decks: [Deck], instruments: [Instrument]) -> Bool {
  every deck in decks {
    fit.is_within_limits(
      instruments.filter(it => it.deck_id == deck.id).map(it => it.figures),
      deck.mass_limit,
    )
  }
}

spec fn keeps_ids_and_names(before: State, after: State) -> Bool {
  after.instruments.entries().map(it => it.0) == before.instruments.entries().map(it => it.0)
    and identical(after.names, before.names)
}

fn names_each_once(moves: [Move]) -> Bool {
  claim result == moves.all_distinct(it => it.instrument_id)

  var named = Set<Text>()
  for at, move in moves {
    invariant every id: Text {
      named.has(id) == any it in moves[..at] { it.instrument_id == id }
    }

    invariant moves[..at].all_distinct(it => it.instrument_id)

    if named.has(move.instrument_id) { return false }
    named.add(move.instrument_id)
  }

  true
}

fn make_moves(edit db: State, edit tx: Tx, staff: Staff, moves: [Move]) {
  proved require moves.all_distinct(it => it.instrument_id)
  claim if User.of_staff(staff).role >= Role.engineer.rank() and are_possible(moves, old db) {
    succeeds
  }

  claim if succeeds { are_possible(moves, old db) }
  claim if succeeds {
    are_made(moves, old db, db)
      and reopens_regrouped(old db, db)
      and keeps_ids_and_names(old db, db)
  }

  for at, move in moves {
    invariant are_made(moves[..at], old db, db)
    invariant reopens_regrouped(old db, db)
    invariant keeps_ids_and_names(old db, db)

    instrument = access.instrument(db, User.of_staff(staff), move.instrument_id, :move)
    prove (old db).instruments.row(move.instrument_id) == instrument
    if move.to is some(deck_id) { _ = access.deck_to_change(db, staff, deck_id) }
    if instrument.deck_id != move.to {
      placing.move(edit db, edit tx, move.instrument_id, instrument, move.to)
    }
  }
}

// Whether each instrument is where its move sends it, and nothing else about any has changed.
spec fn are_made(moves: [Move], before: State, after: State) -> Bool {
  (every move in moves {
    after.instruments.row(move.instrument_id) is some(it) and it.deck_id == move.to
  })
    and every id: Text {
      match (before.instruments.row(id), after.instruments.row(id)) {
        (some(was), some(now)) => now == state.Instrument { ..was, deck_id: now.deck_id }
          and (now.deck_id == was.deck_id or any move in moves { move.instrument_id == id })
        (was, now) => was is none and now is none
      }
    }
}

// Whether the decks that an instrument has left or joined were reopened, and the rest left alone.
spec fn reopens_regrouped(before: State, after: State) -> Bool {
  every id: Text {
    match (before.decks.row(id), after.decks.row(id)) {
      (some(was), some(now)) => if is_regrouped(before, after, id) {
        now.name == was.name
          and now.mass_limit == was.mass_limit
          and now.round > was.round
          and now.answers.is_empty()
      } else {
        identical(now, was)
      }
      (was, now) => was is none and now is none
    }
  }
}

spec fn is_regrouped(before: State, after: State, deck_id: Text) -> Bool {
  any id: Text {
    (before.instruments.row(id)?.deck_id == deck_id)
      != (after.instruments.row(id)?.deck_id == deck_id)
  }
}

fn misfit(planned: Lander, deck_id: Str) -> calls.CallError {
  group = planned.group(deck_id) else panic("the lander has every deck")
  calls.invalid(
    "That doesn't work on {group.deck.name}. {group.problems().map(it => it.text).join(" ")}"
  )
}

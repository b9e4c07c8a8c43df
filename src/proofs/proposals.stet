// Why the planner's preview, which works on lists, agrees with the moves that are made on the
// tables.
part of proposals

// Whether each instrument is where its move sends it, and nothing else about any has changed.
spec fn are_made(moves: [Move], before: State, after: State) -> Bool {
  (every move in moves {
    after.instruments.row(move.instrument_id) is some(it) and it.deck_id == move.to
  })
    and every id: Text {
      match (before.instruments.row(id), after.instruments.row(id)) {
        (some(was), some(now)) => now == state.Instrument { ..was, deck_id: now.deck_id }
          and (now.deck_id == was.deck_id or any move in moves { move.instrument_id == id })
        (was, now) => was is none and now is none
      }
    }
}

// Whether the decks that an instrument has left or joined were reopened, and the rest left alone.
spec fn reopens_changed_decks(before: State, after: State) -> Bool {
  every id: Text {
    match (before.decks.row(id), after.decks.row(id)) {
      (some(was), some(now)) => if has_new_group(before, after, id) {
        now.name == was.name
          and now.mass_limit == was.mass_limit
          and now.features == was.features
          and now.round > was.round
          and now.answers.is_empty()
      } else {
        identical(now, was)
      }
      (was, now) => was is none and now is none
    }
  }
}

// Whether each deck has just the concerns that it had, apart from those of instruments that moved.
spec fn carries_concerns(before: State, after: State) -> Bool {
  every deck_id: Text {
    every id: Text {
      if before.decks.row(deck_id) is some(was) and after.decks.row(deck_id) is some(now) {
        stayed = (before.instruments.row(id)?.deck_id == deck_id)
          == (after.instruments.row(id)?.deck_id == deck_id)
        now.has_concern(id) == (was.has_concern(id) and stayed)
      }
    }
  }
}

spec fn has_new_group(before: State, after: State, deck_id: Text) -> Bool {
  any id: Text {
    (before.instruments.row(id)?.deck_id == deck_id)
      != (after.instruments.row(id)?.deck_id == deck_id)
  }
}

spec fn keeps_ids_and_names(before: State, after: State) -> Bool {
  after.instruments.entries().map(it => it.0) == before.instruments.entries().map(it => it.0)
    and identical(after.names, before.names)
}

spec fn keeps_history(before: State, after: State) -> Bool {
  every id: Text {
    if before.events.row(id) is not none { identical(after.events.row(id), before.events.row(id)) }
  }
}

proof fn preview_comes_true(
  before: State,
  after: State,
  shown: Lander,
  moves: [Move],
  user_id: Text,
) {
  require overview.shows(shown, before, user_id) and are_possible(moves, before)
  require are_made(moves, before, after)
    and reopens_changed_decks(before, after)
    and carries_concerns(before, after)
    and keeps_ids_and_names(before, after)

  spec planned = plan.outcome(shown, moves)
  claim overview.shows_instruments(planned, after, user_id)
  claim after.are_limits_met() == all_fit(shown.decks, planned)
  claim after.are_terms_met() == all_meet_terms(shown.decks, planned)

  prove every it in shown.instruments {
    after.instruments.row(it.id)?.deck_id == plan.destination(it, moves)
  }

  prove every id: Text {
    if before.instruments.row(id) is not none {
      any it in shown.instruments { it.id == id }
    }
  }

  prove every id: Text {
    if before.decks.row(id) is not none {
      any it in shown.decks { it.id == id }
    }
  }

  prove every id: Text {
    plan.changes_group(shown, moves, id) == has_new_group(before, after, id)
  }

  prove planned.map(it => it.id) == shown.instruments.map(it => it.id)
  prove every it in planned { overview.shows_instrument(it, after, user_id) }
  prove every deck in shown.decks { after.decks.row(deck.id)?.features == deck.features }
  terms_are_real(after, shown.decks, planned, user_id)
  prove every deck in shown.decks {
    after.is_within_limits(deck.id) == fit.is_within_limits(
      planned.filter(it => it.deck_id == deck.id).map(it => it.figures),
      deck.mass_limit,
    )
  } by {
    overview.group_is_real(planned, after, user_id, deck.id)
  }

  prove every deck in shown.decks {
    if after.are_limits_met() { after.is_within_limits(deck.id) }
  } by {
    state.every_deck_is_within_limits(after, deck.id)
  }
}

// The terms that the planner tests on its lists are those that the server tests on its tables.
proof fn terms_are_real(db: State, decks: [Deck], shown: [Instrument], user_id: Text) {
  require overview.shows_instruments(shown, db, user_id)
  require every deck in decks { db.decks.row(deck.id)?.features == deck.features }
  require every id: Text {
    if db.decks.row(id) is not none {
      any deck in decks { deck.id == id }
    }
  }

  claim db.are_terms_met() == all_meet_terms(decks, shown)

  prove every id: Text {
    if db.instruments.row(id) is not none {
      any it in shown { it.id == id }
    }
  }

  prove every deck in decks {
    lander.meets_terms(deck, shown.filter(it => it.deck_id == deck.id)) == every it in shown {
      if it.deck_id == deck.id { db.has_its_terms(it.id) }
    }
  }
}

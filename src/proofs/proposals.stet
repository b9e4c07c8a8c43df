// Why the planner's preview, which works on lists, agrees with the moves that are made on the
// tables.
part of proposals

proof fn preview_comes_true(
  before: State,
  after: State,
  shown: Lander,
  moves: [Move],
  user_id: Text,
) {
  require overview.shows(shown, before, user_id) and are_possible(moves, before)
  require are_made(moves, before, after)
    and reopens_regrouped(before, after)
    and keeps_ids_and_names(before, after)

  spec planned = plan.outcome(shown, moves)
  claim overview.shows_instruments(planned, after, user_id)
  claim after.is_valid() == all_fit(shown.decks, planned)

  prove every it in shown.instruments {
    after.instruments.row(it.id)?.deck_id == plan.destination(it, moves)
  }

  prove every id: Text {
    if before.instruments.row(id) is not none {
      any it in shown.instruments { it.id == id }
    }
  }

  prove every id: Text {
    if before.decks.row(id) is not none {
      any it in shown.decks { it.id == id }
    }
  }

  prove every id: Text {
    plan.regroups(shown, moves, id) == is_regrouped(before, after, id)
  }

  prove every it in shown.instruments {
    after.answer_for(it.id) == if plan.is_asked_again(it, shown, moves) { none } else { it.answer }
  }

  prove planned.map(it => it.id) == shown.instruments.map(it => it.id)
  prove every it in planned { overview.shows_instrument(it, after, user_id) }
  prove every deck in shown.decks {
    after.is_within_limits(deck.id) == fit.is_within_limits(
      planned.filter(it => it.deck_id == deck.id).map(it => it.figures),
      deck.mass_limit,
    )
  } by {
    overview.group_is_real(planned, after, user_id, deck.id)
  }

  prove every deck in shown.decks {
    if after.is_valid() { after.is_within_limits(deck.id) }
  } by {
    state.every_deck_is_within_limits(after, deck.id)
  }
}

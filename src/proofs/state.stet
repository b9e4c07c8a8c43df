// Why it's enough for a change to test the decks that it adds to or weakens.
part of state

pub proof fn new_state_is_sound() {
  claim State {}.are_limits_met() and State {}.are_terms_met() and State {}.are_messages_filed()
}

pub proof fn every_deck_is_within_limits(db: State, deck_id: Text) {
  require db.are_limits_met() and db.decks.row(deck_id) is not none
  claim db.is_within_limits(deck_id)
}

proof fn limits_stay_met(before: State, after: State) {
  claim if before.are_limits_met() and arrivals_fit(before, after) and limits_hold(before, after) {
    after.are_limits_met()
  }

  if before.are_limits_met() and arrivals_fit(before, after) and limits_hold(before, after) {
    prove every id: Text {
      if after.instruments.row(id)?.deck_id is some(deck_id) { after.is_within_limits(deck_id) }
    } by {
      its_deck_stays_within_limits(before, after, id)
    }
  }
}

spec fn arrivals_fit(before: State, after: State) -> Bool {
  every id: Text {
    if after.instruments.row(id) is some(now) and now.deck_id is some(deck_id) {
      was_there(before, id, now) or after.is_within_limits(deck_id)
    }
  }
}

spec fn limits_hold(before: State, after: State) -> Bool {
  every id: Text {
    if after.instruments.row(id)?.deck_id is some(deck_id)
        and before.decks.row(deck_id) is some(was) {
      after.decks.row(deck_id)?.mass_limit == was.mass_limit or after.is_within_limits(deck_id)
    }
  }
}

spec fn was_there(before: State, id: Text, now: Instrument) -> Bool {
  before.instruments.row(id) is some(was)
    and was.deck_id == now.deck_id
    and was.figures == now.figures
}

proof fn its_deck_stays_within_limits(before: State, after: State, id: Text) {
  require before.are_limits_met() and arrivals_fit(before, after) and limits_hold(before, after)
  claim if after.instruments.row(id)?.deck_id is some(deck_id) { after.is_within_limits(deck_id) }

  if after.instruments.row(id)?.deck_id is some(deck_id) and not after.is_within_limits(deck_id) {
    stays_within_limits(before, after, deck_id)
  }
}

proof fn stays_within_limits(before: State, after: State, deck_id: Text) {
  require before.is_within_limits(deck_id)
  require after.decks.row(deck_id)?.mass_limit == before.decks.row(deck_id)?.mass_limit
  require gains_nothing(before, after, deck_id)
  claim after.is_within_limits(deck_id)

  (part, whole) = (after.aboard(deck_id), before.aboard(deck_id))
  prove every it in part { whole.has(it) }
  part_sums_to_less(part, whole, it => it.1.mass.units)
  part_sums_to_less(part, whole, it => it.1.heat.units)
  part_sums_to_less(part, whole, it => it.1.noise.units)
  if before.decks.row(deck_id) is some(deck) {
    fit.less_hurts_nobody(part.map(it => it.1), whole.map(it => it.1), deck.mass_limit)
  }
}

spec fn gains_nothing(before: State, after: State, deck_id: Str) -> Bool {
  every id: Text {
    if after.instruments.row(id) is some(now) and now.deck_id == deck_id {
      was_there(before, id, now)
    }
  }
}

proof fn part_sums_to_less(
  part: [(Text, Figures)],
  whole: [(Text, Figures)],
  amount: fn((Text, Figures)) -> Int,
) {
  require part.all_distinct(it => it.0) and every it in part { whole.has(it) }
  require every it in whole { amount(it) >= 0 }
  claim part.sum(amount) <= whole.sum(amount)
  decreases part.size

  if part.size > 0 and whole.find(part[0]) is some(at) {
    part_sums_to_less(part.without(0), whole.without(at), amount)
  }
}

proof fn same_rows_reordered(a: [(Text, Figures)], b: [(Text, Figures)]) {
  require a.all_distinct(it => it.0) and every it in a { b.has(it) }
  require b.all_distinct(it => it.0) and every it in b { a.has(it) }
  claim is_permutation(a.map(it => it.1), b.map(it => it.1))

  prove every it in a + b { a.count_of(it) == b.count_of(it) }

  permutation_map(a, b, it => it.1)
}

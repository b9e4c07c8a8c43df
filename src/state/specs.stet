// The words in which claims describe the saved rows. These never run, and are kept apart from
// lookups.stet, which they check.
part of state

pub spec fn State.answer_for(self, id: Str) -> Answer? {
  deck_id = try @instruments.row(id)?.deck_id
  deck = try @decks.row(deck_id)
  deck.answers.get(id)
}

pub spec fn State.has_earlier_concern(self, id: Str) -> Bool {
  @instruments.row(id)?.deck_id is some(deck_id)
    and @decks.row(deck_id) is some(deck)
    and deck.earlier_concerns.has(id)
}

// The id and the figures of each instrument on a deck, found without the index.
pub spec fn State.aboard(self, deck_id: Str) -> [(Text, Figures)] {
  claim result.all_distinct(it => it.0)
  claim every (id, figures) in result {
    @instruments.row(id) is some(it) and it.deck_id == deck_id and it.figures == figures
  }

  claim every id: Text {
    if @instruments.row(id) is some(it) and it.deck_id == deck_id { result.has((id, it.figures)) }
  }

  @instruments.entries()
    .filter(((_, it)) => it.deck_id == deck_id)
    .map(((id, it)) => (id, it.figures))
}

// Whether the deck exists, and its group is within its mass limit and every tolerance.
pub spec fn State.is_within_limits(self, deck_id: Str) -> Bool {
  opaque

  claim if result { @decks.row(deck_id) is not none }

  @decks.row(deck_id) is some(deck)
    and fit.is_within_limits(@aboard(deck_id).map(it => it.1), deck.mass_limit)
}

// Whether every deck that has an instrument exists, and is within its limits.
pub spec fn State.are_limits_met(self) -> Bool {
  every id: Text {
    if @instruments.row(id)?.deck_id is some(deck_id) { @is_within_limits(deck_id) }
  }
}

// Whether each message is about an instrument that's still there, and belongs to its customer.
pub spec fn State.are_messages_filed(self) -> Bool {
  every key: (Text, Int) {
    if @messages.row(key) is some(it) { @instruments.row(key.0)?.owner_id == it.owner }
  }
}

// Whether the deck suits this instrument, and has none that it lists.
pub spec fn State.meets_terms_on(self, deck_id: Text, instrument: Instrument) -> Bool {
  @decks.row(deck_id) is some(deck)
    and features.suits(deck.features, instrument.needs)
    and every other in instrument.apart_from { @instruments.row(other)?.deck_id != deck_id }
}

pub spec fn State.has_its_terms(self, id: Str) -> Bool {
  if @instruments.row(id) is some(it) and it.deck_id is some(deck_id) {
    @meets_terms_on(deck_id, it)
  }
}

pub spec fn State.are_terms_met(self) -> Bool {
  every id: Text { @has_its_terms(id) }
}

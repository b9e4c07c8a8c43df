// What the server asks of its saved rows. The rules and the mutations both call these, so only
// their own claims would notice a slip.
part of state

// Each instrument on a deck, with its id, in the order that they were entered.
pub fn State.instruments_on(self, deck_id: Str) -> List<(Text, Instrument)> {
  @instruments.all_with_key(it => it.deck, deck_id).to_list()
}

pub fn State.figures_on(self, deck_id: Str) -> List<Figures> {
  claim is_permutation(result, @aboard(deck_id).map(it => it.1))

  rows = @instruments_on(deck_id)
  spec found = rows.map(((id, it)) => (id, it.figures))
  proof same_rows_reordered(found, @aboard(deck_id))
  prove found.map(it => it.1) == rows.map(((_, it)) => it.figures)
  rows.map(((_, it)) => it.figures)
}

pub fn State.is_empty_deck(self, id: Str) -> Bool {
  claim result == every key: Text { @instruments.row(key)?.deck_id != id }

  @instruments.count_by(it => it.deck, id) == 0
}

pub fn State.has_instruments(self, user_id: Str) -> Bool {
  claim result == any id: Text { @instruments.row(id)?.owner_id == user_id }

  @instruments.all().values().any(it => it.owner_id == user_id)
}

pub fn State.listers_of(self, id: Str) -> List<Text> {
  claim every key: Text {
    result.has(key) == (@instruments.row(key) is some(it) and it.apart_from.has(id))
  }

  @instruments.all().to_list().filter(((_, it)) => it.apart_from.has(id)).map(it => it.0)
}

pub fn State.instrument_names(self, except: Str) -> List<Name> {
  @instruments.all().to_list().filter(((id, _)) => id != except).map(((_, it)) => it.name)
}

pub fn State.deck_names(self, except: Str) -> List<Name> {
  @decks.all().to_list().filter(((id, _)) => id != except).map(((_, it)) => it.name)
}

// A deck works if it meets both its limits and its terms. Its limits are its mass limit and each
// instrument's tolerances.
pub fn State.deck_meets_limits(self, id: Str) -> Bool {
  claim result == @is_within_limits(id)

  deck = @decks.get(id) else return false
  group = @figures_on(id)
  proof fit.order_is_ignored(group, @aboard(id).map(it => it.1), deck.mass_limit)
  fit.can_share(group, deck.mass_limit)
}

// Its terms are each instrument's needs and list.
pub fn State.deck_meets_terms(self, deck_id: Str) -> Bool {
  claim result == every id: Text {
    if @instruments.row(id)?.deck_id == deck_id { @has_its_terms(id) }
  }

  deck = @decks.get(deck_id)
  aboard = @instruments_on(deck_id)
  ids = Set.of(aboard.map(it => it.0))
  prove every id: Text { ids.has(id) == (@instruments.row(id)?.deck_id == deck_id) }
  prove every (id, it) in aboard { @instruments.row(id) == it and it.deck_id == deck_id }
  aboard.all(((_, it)) => {
    deck is some(found)
      and found.features.cover(it.needs)
      and not it.apart_from.any(other => ids.has(other))
  })
}

// The id of a deck that has instruments and misses its limits or its terms, if there is one.
pub fn State.broken_deck(self) -> Text? {
  claim (result is none) == (@are_limits_met() and @are_terms_met())

  for id in Set.of(@instruments.all().values().filter_map(it => it.deck_id)) {
    if not (@deck_meets_limits(id) and @deck_meets_terms(id)) { return id }
  }

  none
}

// Which instruments could share a deck, and which decks an instrument could join.
import ./features
import ./figures { Amount, Figures, mass_unit, plain }
import ./fit { Problem }
import ./lander { Deck, Group, Instrument, Reason }

// Everything in two instruments' figures that keeps them apart, even with the strongest of these
// decks to themselves.
pub fn clashes(a: Figures, b: Figures, decks: [Deck]) -> List<Problem> {
  claim result.is_empty()
    == (a.heat <= b.heat_tolerance
      and a.noise <= b.noise_tolerance
      and b.heat <= a.heat_tolerance
      and b.noise <= a.noise_tolerance
      and (decks.is_empty() or any deck in decks { a.mass + b.mass <= deck.mass_limit }))
  claim every problem: Problem {
    result.count_of(problem) == if is_clash(a, b, decks, problem) { 1 } else { 0 }
  }

  strongest = decks.max_by(deck => deck.mass_limit.units)
  limit: Amount = if strongest is some(deck) { deck.mass_limit } else { a.mass + b.mass }
  fit.problems([a, b], limit)
}

// Position 0 is `a`, and 1 is `b`.
spec fn is_clash(a: Figures, b: Figures, decks: [Deck], problem: Problem) -> Bool {
  match problem {
    :too_heavy(mass, limit) => mass.units == a.mass.units + b.mass.units
      and mass > limit
      and (any deck in decks { deck.mass_limit == limit })
      and (every deck in decks { deck.mass_limit <= limit })
    :disturbed(0, :heat, gets) => gets == b.heat and gets > a.heat_tolerance
    :disturbed(0, :noise, gets) => gets == b.noise and gets > a.noise_tolerance
    :disturbed(1, :heat, gets) => gets == a.heat and gets > b.heat_tolerance
    :disturbed(1, :noise, gets) => gets == a.noise and gets > b.noise_tolerance
    else => false
  }
}

pub fn decks_that_suit(instrument: Instrument, decks: [Deck]) -> List<Deck> {
  claim result == decks.filter(deck => features.suits(deck.features, instrument.needs))

  decks.filter(deck => deck.features.cover(instrument.needs))
}

// While there are no decks, needs rule nothing out.
pub fn is_suited_by_none(instrument: Instrument, decks: [Deck]) -> Bool {
  claim result
    == (decks.size > 0
      and every deck in decks { not features.suits(deck.features, instrument.needs) })

  not decks.is_empty() and decks_that_suit(instrument, decks).is_empty()
}

spec fn suits_both(deck: Deck, a: Instrument, b: Instrument) -> Bool {
  features.suits(deck.features, a.needs) and features.suits(deck.features, b.needs)
}

spec fn could_share(a: Instrument, b: Instrument, decks: [Deck]) -> Bool {
  a.figures.heat <= b.figures.heat_tolerance
    and a.figures.noise <= b.figures.noise_tolerance
    and b.figures.heat <= a.figures.heat_tolerance
    and b.figures.noise <= a.figures.noise_tolerance
    and not a.apart_from.has(b.id)
    and not b.apart_from.has(a.id)
    and (decks.is_empty() or any deck in decks {
      suits_both(deck, a, b)
        and a.figures.mass.units + b.figures.mass.units <= deck.mass_limit.units
    })
}

// All that keeps two instruments from sharing, in words.
pub fn reasons_apart(a: Instrument, b: Instrument, decks: [Deck]) -> List<Reason> {
  claim result.is_empty() == could_share(a, b, decks)

  // If no deck suits both, it says so, and says nothing of mass.
  spec is_suited = any deck in decks { suits_both(deck, a, b) }
  claim (any it in result { it.kind is :needs }) == (decks.size > 0 and not is_suited)
  claim is_suited or every it in result { it.kind is not :mass }

  suiting = decks_that_suit(a, decks_that_suit(b, decks))
  var reasons = clashes_in_words(a, b, suiting, suiting.size == decks.size)
  if suiting.is_empty() and not decks.is_empty() {
    reasons.push(Reason { kind: :needs, text: "No deck has all that they need." })
  }

  if a.apart_from.has(b.id) { reasons.push(lander.explain_listing(a, b)) }
  if b.apart_from.has(a.id) { reasons.push(lander.explain_listing(b, a)) }
  reasons
}

fn clashes_in_words(
  a: Instrument,
  b: Instrument,
  decks: [Deck],
  is_every_deck: Bool,
) -> List<Reason> {
  claim result.size == clashes(a.figures, b.figures, decks).size

  pair = [a, b]
  no_deck = if is_every_deck { "no deck" } else { "no deck that suits both" }
  clashes(a.figures, b.figures, decks).map(problem => match problem {
    :too_heavy(mass, limit) => Reason {
      kind: :mass,
      text: "Together they're {plain(mass)} {mass_unit}, and {no_deck} takes over {plain(limit)}.",
    }
    else => lander.explain(problem, pair)
  })
}

// The group as it would be with this instrument in it, in place of any older version.
pub fn with_instrument(group: Group, instrument: Instrument) -> Group {
  others = group.instruments.filter(it => it.id != instrument.id)
  Group { deck: group.deck, instruments: [instrument] + others }
}

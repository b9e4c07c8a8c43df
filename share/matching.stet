// Which instruments could share a deck, and which decks an instrument could join.
import ./figures { Amount, Figures, mass_unit, plain }
import ./fit { Problem }
import ./lander { Deck, Group, Instrument, Reason }

// Everything that keeps two instruments apart, even with the strongest deck to themselves.
pub fn clashes(a: Figures, b: Figures, decks: [Deck]) -> List<Problem> {
  claim result.is_empty()
    == (a.heat <= b.heat_tolerance
      and a.noise <= b.noise_tolerance
      and b.heat <= a.heat_tolerance
      and b.noise <= a.noise_tolerance
      and (decks.is_empty() or any deck in decks { a.mass + b.mass <= deck.mass_limit }))
  claim every problem: Problem {
    result.count_of(problem) == if is_clash(a, b, decks, problem) { 1 } else { 0 }
  }

  strongest = decks.max_by(deck => deck.mass_limit.units)
  limit: Amount = if strongest is some(deck) { deck.mass_limit } else { a.mass + b.mass }
  fit.problems([a, b], limit)
}

// Position 0 is `a`, and 1 is `b`.
spec fn is_clash(a: Figures, b: Figures, decks: [Deck], problem: Problem) -> Bool {
  match problem {
    :too_heavy(mass, limit) => mass.units == a.mass.units + b.mass.units
      and mass > limit
      and (any deck in decks { deck.mass_limit == limit })
      and (every deck in decks { deck.mass_limit <= limit })
    :disturbed(0, :heat, gets) => gets == b.heat and gets > a.heat_tolerance
    :disturbed(0, :noise, gets) => gets == b.noise and gets > a.noise_tolerance
    :disturbed(1, :heat, gets) => gets == a.heat and gets > b.heat_tolerance
    :disturbed(1, :noise, gets) => gets == a.noise and gets > b.noise_tolerance
    else => false
  }
}

// The clashes in words.
pub fn reasons_apart(a: Instrument, b: Instrument, decks: [Deck]) -> List<Reason> {
  claim result.size == clashes(a.figures, b.figures, decks).size

  pair = [a, b]
  clashes(a.figures, b.figures, decks).map(problem => match problem {
    :too_heavy(mass, limit) => Reason {
      kind: :mass,
      text: "Together they're {plain(mass)} {mass_unit}, and no deck takes over {plain(limit)}.",
    }
    else => lander.explain(problem, pair)
  })
}

// The group as it would be with this instrument in it, in place of any older version.
pub fn with_instrument(group: Group, instrument: Instrument) -> Group {
  others = group.instruments.filter(it => it.id != instrument.id)
  Group { deck: group.deck, instruments: [instrument] + others }
}

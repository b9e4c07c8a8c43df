import ./figures { Amount, sample }
import ./lander { Deck, Instrument }

fn instrument(id: Str, figures: Figures, deck_id: Text? = none) -> Instrument {
  Instrument { id, name: "Instrument", figures, deck_id }
}

fn with_two_decks(instruments: [Instrument]) -> Lander {
  Lander {
    decks: [
      Deck { id: "big", name: "Big", mass_limit: 20 },
      Deck { id: "small", name: "Small", mass_limit: 10 },
    ],
    instruments,
  }
}

test "each scope disturbs no more than it says" {
  var lander =
    with_two_decks([instrument("camera", sample(), "big"), instrument("drill", sample(mass: 15))])
  swap: List<Move> = [
    Move { instrument_id: "camera", to: "small" },
    Move { instrument_id: "drill", to: "big" },
  ]
  expect suggest(lander, :gaps) == Suggestion { moves: [], left_out: 1, is_best: true }
  expect suggest(lander, :open_decks).moves == swap

  lander.instruments[0].answer = :accepted
  expect suggest(lander, :open_decks).moves.is_empty()
  expect suggest(lander, :all_decks).moves == swap
}

test "a search that's cut short says so, and still gives its best plan" {
  lander = with_two_decks(List.filled_by(30, i => instrument("{i}", sample(mass: 3))))
  found = suggest(lander, :gaps, max_tries: 200)
  expect not found.is_best and found.left_out == 21 and works(plan.preview(lander, found.moves))
}

fn works(lander: Lander) -> Bool { lander.groups().all(it => it.problems().is_empty()) }

// These are small enough that every limit is often met.
type Small = Int where 0 <= it <= 12
type Place = Int where 0 <= it <= 2

data Drawn {
  mass: Small,
  heat: Small,
  heat_tolerance: Small,
  noise: Small,
  noise_tolerance: Small,
  place: Place,
}

const places: List<Text?> = [none, "big", "small"]

fn drawn_lander(drawn: [Drawn]) -> Lander {
  var lander = with_two_decks([])
  for i, it in drawn {
    figures = sample(
      Amount.units(10 * it.mass + 10),
      Amount.units(4 * it.heat),
      Amount.units(10 * it.heat_tolerance),
      Amount.units(4 * it.noise),
      Amount.units(10 * it.noise_tolerance),
    )
    lander.instruments.push(instrument("{i}", figures, places[it.place]))
    if not works(lander) { lander.instruments[i].deck_id = none }
  }

  lander
}

// How many instruments have no deck, and how many were uprooted. It's none if a deck doesn't work,
// or if someone has lost their place.
fn score(was: Lander, now: Lander) -> (Int, Int)? {
  uprooted = was.instruments.filter(it => it.deck_id is not none and not now.instruments.has(it))
  if not works(now) or uprooted.any(it => now.instrument(it.id)?.deck_id is none) { return none }
  (now.unplaced().size, uprooted.size)
}

fn best_score(lander: Lander) -> (Int, Int)? {
  var scores = List<(Int, Int)>()
  for number in 0..Int(3).pow(lander.instruments.size) {
    var layout = copy lander
    for i in 0..layout.instruments.size {
      layout.instruments[i].deck_id = places[number / Int(3).pow(i) % 3]
    }

    if score(lander, layout) is some(found) { scores.push(found) }
  }

  scores.min()
}

test "a suggestion is as good as the best of every possible layout" (drawn: [Drawn; 5]) {
  lander = drawn_lander(drawn)
  found = suggest(lander, :all_decks)
  planned = plan.preview(lander, found.moves)
  expect found.is_best and found.left_out == planned.unplaced().size
  expect score(lander, planned) == best_score(lander)
}

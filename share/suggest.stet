// Searches for a plan that gives as many instruments as possible a deck, then takes back the fewest
// decks that were only planned, then moves the fewest placed instruments, and then clears the
// fewest acceptances. It only suggests: the server checks whatever is proposed.
import ./lander { Group, Instrument, Lander }
import ./packing
import ./plan { Move }
import ./puzzle { Bay, Item, Layout, Pass, Puzzle, positions }
import ./search { Found }

// How much a suggestion may disturb. None of these leaves a proposed instrument with no deck.
pub table Scope | label: Str {
  gaps          | "Fill the gaps on decks that aren't agreed"
  open_decks    | "Regroup the decks that aren't agreed"
  all_decks     | "Regroup every deck"
}

// `is_best` is false if the search was cut short, so that a better plan may exist.
pub data Suggestion { moves: List<Move>, left_out: Int, is_best: Bool }

// Gives the moves to make after those in `unsent`. `max_tries` bounds how many groups each search
// tests, since the page waits for the answer.
pub fn suggest(saved: Lander, unsent: [Move], scope: Scope, max_tries: Int = 50_000) -> Suggestion {
  planned = plan.preview(saved, unsent)
  groups = planned.groups().filter(it => scope is :all_decks or not it.is_agreed())
  unplaced = planned.unplaced()
  newcomers = in_order_of_search(unplaced, groups, scope)
  puzzle = puzzle_for(saved, groups, newcomers, scope)
  Found { best, is_cut_short } = solve(puzzle, max_tries)

  var moves = List<Move>()
  for i, item in puzzle.items {
    if best.places[i] == item.home { continue }
    moves.push(Move { instrument_id: item.id, to: best.places[i].map(at => groups[at].deck.id) })
  }

  with_no_choice = unplaced.size - newcomers.size
  Suggestion { moves, left_out: best.cost.left_out + with_no_choice, is_best: not is_cut_short }
}

// ## The three passes

// Each pass has to beat the one before, and has tries of its own, so a lesser aim can't use up
// those of a greater one. Each also covers all the layouts that the one before did, so the answer
// is the best there is if the last of them finishes.
fn solve(puzzle: Puzzle, max_tries: Int) -> Found {
  // The first places all that it can with the fewest moves, and takes away nobody's deck.
  as_it_stands = puzzle.layout(puzzle.items.map(it => it.home))
  var found = run(puzzle, Pass { max_tries }, as_it_stands)

  // The second sees whether taking back decks that were only planned would place more.
  may_drop = found.best.cost.left_out > 0
    and puzzle.items.any(it => it.home is not none and not it.is_proposed)
  if may_drop {
    found = run(puzzle, Pass { max_tries, may_drop }, found.best)
  }

  // The third looks for as good a layout that clears fewer acceptances. If the pass before it
  // couldn't finish, it's unlikely to, so it's kept short.
  if found.best.cost.cleared > 0 {
    tries = if found.is_cut_short { max_tries / 10 } else { max_tries }
    found = run(puzzle, Pass { max_tries: tries, may_drop, spares_acceptances: true }, found.best)
  }

  found
}

fn run(puzzle: Puzzle, pass: Pass, take to_beat: Layout) -> Found {
  search.improve(puzzle, pass, packing.improve(puzzle, pass, to_beat))
}

// ## From a lander to a puzzle

// Those with the fewest decks to choose from come first, and then the lightest, so that even a
// search that's cut short places many. One that has no choice at all isn't searched for.
fn in_order_of_search(unplaced: [Instrument], groups: [Group], scope: Scope) -> List<Instrument> {
  unplaced
    .map(it => (groups.count(group => may_join(it, group, scope)), it))
    .filter(((choices, _)) => choices > 0)
    .sorted_by(((choices, it)) => (choices, it.figures.mass))
    .map(((_, it)) => it)
}

// In filling the gaps, what's on a deck is a fixed load. In a regrouping, it may move too.
fn puzzle_for(saved: Lander, groups: [Group], newcomers: [Instrument], scope: Scope) -> Puzzle {
  bays = groups.map(group => Bay {
    limit: group.deck.mass_limit,
    load: if scope is :gaps { group.figures() } else { [] },
    acceptances: group.acceptances(),
  })

  placed: List<Instrument> = if scope is :gaps { [] } else { groups.flat_map(it => it.instruments) }
  movable = placed + newcomers
  everyone = positions(movable.size)
  items = movable.map(it => Item {
    id: it.id,
    figures: it.figures,
    home: groups.find_where(group => it.deck_id == group.deck.id),
    is_proposed: saved.instrument(it.id)?.deck_id is not none,
    may_join: groups.map(group => may_join(it, group, scope)),
    rivals: everyone.filter(i => are_rivals(it, movable[i])),
  })

  Puzzle { bays, items }
}

// Whether terms allow this, whatever else the search moves.
fn may_join(instrument: Instrument, group: Group, scope: Scope) -> Bool {
  group.deck.features.cover(instrument.needs)
    and not (scope is :gaps and group.instruments.any(it => are_rivals(instrument, it)))
}

fn are_rivals(a: Instrument, b: Instrument) -> Bool {
  a.apart_from.has(b.id) or b.apart_from.has(a.id)
}

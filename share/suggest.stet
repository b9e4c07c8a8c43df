// Searches for a plan that gives as many instruments as possible a deck, with the fewest moves. It
// only suggests: the server checks whatever is proposed.
import ./figures { Figures, Mass }
import ./fit
import ./lander { Lander }
import ./plan { Move }

// How much a suggestion may disturb. None of these takes an instrument's place away altogether.
pub table Scope | label: Str {
  gaps          | "Fill the gaps on decks that aren't agreed"
  open_decks    | "Regroup the decks that aren't agreed"
  all_decks     | "Regroup every deck"
}

// `is_best` is false if the search was cut short, so that a better plan may exist.
pub data Suggestion { moves: List<Move>, left_out: Int, is_best: Bool }

// `max_tries` bounds how many groups are tested, since the page waits for the answer.
pub fn suggest(lander: Lander, scope: Scope, max_tries: Int = 50_000) -> Suggestion {
  groups = lander.groups().filter(it => scope is :all_decks or not it.is_agreed())
  var bays = List<Bay>(), items = List<Item>()
  for at, group in groups {
    bays.push(Bay {
      limit: group.deck.mass_limit,
      load: if scope is :gaps { group.figures() } else { [] },
    })

    if scope is :gaps { continue }
    for it in group.instruments {
      items.push(Item { id: it.id, figures: it.figures, home: at })
    }
  }

  // The lightest come first, so that even a search that's cut short places many.
  for it in lander.unplaced().sorted_by(it => it.figures.mass) {
    items.push(Item { id: it.id, figures: it.figures, home: none })
  }

  var search = Search(bays, items, max_tries)
  search.place_rest(items, Cost {})

  var moves = List<Move>()
  for i, item in items {
    if search.best[i] is some(at) and item.home != at {
      moves.push(Move { instrument_id: item.id, to: groups[at].deck.id })
    }
  }

  Suggestion { moves, left_out: search.best_cost.left_out, is_best: search.tries_left > 0 }
}

// A deck that the search may add to.
data Bay { limit: Mass, load: List<Figures> }

// An instrument that the search may move. `home` is the bay that it's in now.
data Item { id: Text, figures: Figures, home: Size? }

// Costs are compared by `left_out` first.
data Cost { left_out: Int = 0, uprooted: Int = 0 }

Cost is Ordered

// `chosen` has a bay for each item so far, and `best` has one for every item.
type Search {
  bays: List<Bay>,
  chosen: List<Size?> = [],
  best: List<Size?>,
  best_cost: Cost,
  tries_left: Int,
}

// The plan to beat is to leave everything where it is.
fn Search.new(bays: [Bay], items: [Item], tries_left: Int) -> Search {
  Search {
    bays,
    best: items.map(it => it.home),
    best_cost: Cost { left_out: items.count(it => it.home is none) },
    tries_left,
  }
}

// A cost only grows as items are placed, so a branch ends as soon as it can't beat the best.
fn Search.place_rest(edit self, items: [Item], cost: Cost) {
  if cost >= @best_cost { return }
  item = items.get(@chosen.size) else {
    @best = @chosen
    @best_cost = cost
    return
  }

  if @tries_left <= 0 { return }
  if item.home is some(home) {
    @try_bay(items, home, cost)
    for at in 0..@bays.size {
      if at != home {
        @try_bay(items, at, Cost { ..cost, uprooted: cost.uprooted + 1 })
      }
    }
  } else {
    for at in 0..@bays.size { @try_bay(items, at, cost) }
    @choose(items, none, Cost { ..cost, left_out: cost.left_out + 1 })
  }
}

fn Search.try_bay(edit self, items: [Item], at: Size, cost: Cost) {
  @tries_left -= 1
  @bays[at].load.push(items[@chosen.size].figures)
  if fit.can_share(@bays[at].load, @bays[at].limit) { @choose(items, at, cost) }
  _ = @bays[at].load.pop()
}

fn Search.choose(edit self, items: [Item], bay: Size?, cost: Cost) {
  @chosen.push(bay)
  @place_rest(items, cost)
  _ = @chosen.pop()
}

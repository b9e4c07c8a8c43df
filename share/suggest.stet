// Searches for a plan that gives as many instruments as possible a deck, then takes back the fewest
// decks that were only planned, then moves the fewest placed instruments, and then clears the
// fewest acceptances. It only suggests: the server checks whatever is proposed.
import ./figures { Amount, Figures, Mass }
import ./fit
import ./lander { Group, Instrument, Lander }
import ./packing
import ./plan { Move }

// How much a suggestion may disturb. None of these leaves a proposed instrument with no deck.
pub table Scope | label: Str {
  gaps          | "Fill the gaps on decks that aren't agreed"
  open_decks    | "Regroup the decks that aren't agreed"
  all_decks     | "Regroup every deck"
}

// `is_best` is false if the search was cut short, so that a better plan may exist.
pub data Suggestion { moves: List<Move>, left_out: Int, is_best: Bool }

// Gives the moves to make after those in `unsent`. `max_tries` bounds how many groups a search
// tests, since the page waits for the answer.
pub fn suggest(saved: Lander, unsent: [Move], scope: Scope, max_tries: Int = 50_000) -> Suggestion {
  lander = plan.preview(saved, unsent)
  groups = lander.groups().filter(it => scope is :all_decks or not it.is_agreed())
  bays = groups.map(group => Bay {
    limit: group.deck.mass_limit,
    load: if scope is :gaps { group.figures() } else { [] },
    acceptances: group.acceptances(),
  })

  // Those with the fewest decks to choose from come first, and then the lightest, so that even a
  // search that's cut short places many. One that has no choice at all isn't searched for.
  unplaced = lander.unplaced().map(it => (groups.count(group => may_join(it, group, scope)), it))
  waiting =
    unplaced.filter(it => it.0 > 0).sorted_by(it => (it.0, it.1.figures.mass)).map(it => it.1)
  placed: List<Instrument> = if scope is :gaps { [] } else { groups.flat_map(it => it.instruments) }
  items = items_for(placed + waiting, saved, groups, scope)

  var search = Search(bays, items, max_tries)
  search.run(items)

  // Dropping gets a search of its own, so that it has to beat a plan that keeps every deck given.
  if search.best_cost.left_out > 0 and items.any(it => it.home is not none and not it.is_proposed) {
    search.drops = true
    search.tries_left = max_tries
    search.run(items)
  }

  // So do acceptances, so that they can't use up the tries that would place more. It's a short one
  // if the last was cut short.
  if search.best_cost.cleared > 0 {
    search.spares_acceptances = true
    search.order.sort_by(at => bays[at].acceptances)
    search.tries_left = if search.tries_left > 0 { max_tries } else { max_tries / 10 }
    search.run(items)
  }

  var moves = List<Move>()
  for i, item in items {
    if search.best[i] == item.home { continue }
    moves.push(Move { instrument_id: item.id, to: search.best[i].map(at => groups[at].deck.id) })
  }

  left_out = search.best_cost.left_out + unplaced.size - waiting.size
  Suggestion { moves, left_out, is_best: search.tries_left > 0 }
}

// Whether terms allow this, whatever else the search moves.
fn may_join(instrument: Instrument, group: Group, scope: Scope) -> Bool {
  group.deck.features.cover(instrument.needs)
    and not (scope is :gaps and group.instruments.any(it => are_rivals(instrument, it)))
}

fn are_rivals(a: Instrument, b: Instrument) -> Bool {
  a.apart_from.has(b.id) or b.apart_from.has(a.id)
}

fn items_for(
  instruments: [Instrument],
  saved: Lander,
  groups: [Group],
  scope: Scope,
) -> List<Item> {
  positions = List.filled_by(instruments.size, i => Size(i))
  instruments.map(it => Item {
    id: it.id,
    figures: it.figures,
    home: groups.find_where(group => it.deck_id == group.deck.id),
    is_proposed: saved.instrument(it.id)?.deck_id is not none,
    may_join: groups.map(group => may_join(it, group, scope)),
    rivals: positions.filter(i => are_rivals(it, instruments[i])),
  })
}

// A deck that the search may add to. `acceptances` are those that the plan hasn't cleared so far.
pub data Bay { limit: Mass, load: List<Figures>, acceptances: Int }

pub fn Bay.room(self) -> Amount { @limit - fit.total_mass(@load) }

// An instrument that the search may move.
pub data Item {
  id: Text,
  figures: Figures,
  home: Size?,           // the bay that it's in, after the unsent moves
  is_proposed: Bool,     // whether it has a deck before them
  may_join: List<Bool>,  // by bay
  rivals: List<Size>,    // the items that it lists, or that list it
}

// Costs are compared by their fields, in this order. `dropped` are those left out that had a home.
data Cost { left_out: Int = 0, dropped: Int = 0, uprooted: Int = 0, cleared: Int = 0 }

Cost is Ordered

fn Cost.leaving_out(self, item: Item) -> Cost {
  Cost {
    ..self,
    left_out: @left_out + 1,
    dropped: @dropped + if item.home is none { 0 } else { 1 },
  }
}

// `chosen` has a bay for each item so far, and `best` has one for every item.
type Search {
  bays: List<Bay>,
  order: List<Size>,    // in which the bays are tried
  drops: Bool = false,  // whether an item that isn't proposed may lose its home
  spares_acceptances: Bool = false,
  chosen: List<Size?> = [],
  best: List<Size?>,
  best_cost: Cost,
  tries_left: Int,
}

// The plan to beat is to leave everything where it is.
fn Search.new(bays: [Bay], items: [Item], tries_left: Int) -> Search {
  Search {
    bays,
    order: List.filled_by(bays.size, at => Size(at)),
    best: items.map(it => it.home),
    best_cost: Cost { left_out: items.count(it => it.home is none) },
    tries_left,
  }
}

fn Search.beats_best(self, cost: Cost) -> Bool {
  if @spares_acceptances { return cost < @best_cost }
  Cost { ..cost, cleared: 0 } < Cost { ..@best_cost, cleared: 0 }
}

fn Search.may_leave_out(self, item: Item) -> Bool {
  item.home is none or (@drops and not item.is_proposed)
}

fn Search.run(edit self, items: [Item]) {
  has_terms = items.any(it => it.may_join.has(false) or not it.rivals.is_empty())
  rooms = @bays.map(it => it.room())
  if has_terms or rooms.min() != rooms.max() or @drops { @pack(items) }
  @place_rest(items, Cost {})
}

// Starting with those that are hardest to place saves scarce decks for them, and starting with the
// heaviest saves strong ones. But on a crowded lander it may place more to start with the lightest,
// so all three are tried.
fn Search.pack(edit self, items: [Item]) {
  waiting = List.filled_by(items.size, i => Size(i)).filter(i => @may_leave_out(items[i]))
  hardest_first = waiting.sorted_by(i => (items[i].may_join.count(it => it), -items[i].rivals.size))
  lightest_first = waiting.sorted_by(i => items[i].figures.mass)
  heaviest_first = waiting.sorted_by(i => -items[i].figures.mass.units)
  for arrivals in Set.of([hardest_first, lightest_first, heaviest_first]) {
    layout = packing.pack(@bays, items, arrivals, @order, @tries_left / 5)
    cost = cost_of(layout, @bays, items)
    if @beats_best(cost) {
      @best = layout
      @best_cost = cost
    }
  }
}

fn cost_of(layout: [Size?], bays: [Bay], items: [Item]) -> Cost {
  var cost = Cost {}, changed = Set<Size>()
  for i, item in items {
    to = layout[i] else {
      cost = cost.leaving_out(item)
      continue
    }

    if item.home == to { continue }
    changed.add(to)
    if item.home is some(home) {
      changed.add(home)
      cost.uprooted += 1
    }
  }

  Cost { ..cost, cleared: changed.keys().sum(at => bays[at].acceptances) }
}

// A cost only grows as items are placed, so a branch ends as soon as it can't beat the best.
fn Search.place_rest(edit self, items: [Item], cost: Cost) {
  if not @beats_best(cost) { return }
  item = items.get(@chosen.size) else {
    @best = @chosen
    @best_cost = cost
    return
  }

  if @tries_left <= 0 { return }
  if item.home is some(home) { @try_bay(items, home, cost) }
  for i in 0..@bays.size {
    at = @order[i]
    if item.home != at { @try_move(items, item.home, at, cost) }
  }

  if @may_leave_out(item) { @choose(items, none, cost.leaving_out(item)) }
}

// A move clears the acceptances of the bay that it leaves, and of the one that it joins.
fn Search.try_move(edit self, items: [Item], from: Size?, to: Size, cost: Cost) {
  joined = replace(edit @bays[to].acceptances, 0)
  if from is some(home) {
    left = replace(edit @bays[home].acceptances, 0)
    @try_bay(items, to, Cost {
      ..cost,
      uprooted: cost.uprooted + 1,
      cleared: cost.cleared + joined + left,
    })

    @bays[home].acceptances = left
  } else {
    @try_bay(items, to, Cost { ..cost, cleared: cost.cleared + joined })
  }

  @bays[to].acceptances = joined
}

fn Search.try_bay(edit self, items: [Item], at: Size, cost: Cost) {
  item = items[@chosen.size]
  if not @beats_best(cost) or not item.may_join[at] { return }
  @tries_left -= 1
  if item.rivals.any(i => i < @chosen.size and @chosen[i] == at) { return }
  @bays[at].load.push(item.figures)
  if fit.can_share(@bays[at].load, @bays[at].limit) { @choose(items, at, cost) }
  _ = @bays[at].load.pop()
}

fn Search.choose(edit self, items: [Item], bay: Size?, cost: Cost) {
  @chosen.push(bay)
  @place_rest(items, cost)
  _ = @chosen.pop()
}

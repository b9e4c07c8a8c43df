// Makes a good layout quickly, for search.stet to beat. On a large lander that search never gets
// back to its first choices, so it can't free a scarce or a strong deck that they've filled.
import ./fit
import ./puzzle { Bay, Item, Layout, Pass, Puzzle, positions }

// Gives `to_beat` back unless it makes a layout that the pass prefers.
pub fn improve(puzzle: Puzzle, pass: Pass, take to_beat: Layout) -> Layout {
  if not is_worthwhile(puzzle, pass) { return to_beat }
  var best = to_beat
  for arrivals in arrival_orders(puzzle.items, pass) {
    packed = puzzle.layout(pack(puzzle, pass, arrivals))
    if pass.prefers(packed.cost, best.cost) { best = packed }
  }

  best
}

// If the bays have the same room and no terms tell them apart, none is scarce or strong, and the
// time is saved. A pass that may drop items is the exception. The search begins by leaving each of
// those at home, and may never get back to them.
fn is_worthwhile(puzzle: Puzzle, pass: Pass) -> Bool {
  has_terms = puzzle.items.any(it => it.may_join.has(false) or not it.rivals.is_empty())
  rooms = puzzle.bays.map(it => it.room())
  has_terms or rooms.min() != rooms.max() or pass.may_drop
}

// The items that may be left out, in up to three orders. Starting with those that are hardest to
// place saves scarce decks for them, and starting with the heaviest saves strong ones. But on a
// crowded lander it may place more to start with the lightest.
fn arrival_orders(items: [Item], pass: Pass) -> Set<List<Size>> {
  arrivals = positions(items.size).filter(i => pass.may_leave_out(items[i]))
  hardest_first =
    arrivals.sorted_by(i => (items[i].may_join.count(it => it), -items[i].rivals.size))
  lightest_first = arrivals.sorted_by(i => items[i].figures.mass)
  heaviest_first = arrivals.sorted_by(i => -items[i].figures.mass.units)
  Set.of([hardest_first, lightest_first, heaviest_first])
}

// Packing's tries come on top of the search's, and the page waits for both. With a fifth as many
// for each order, all three together get fewer than the search does. The exact share is a matter of
// tuning, and changing it changes some suggestions.
fn tries_for_one_order(pass: Pass) -> Int { pass.max_tries / 5 }

// Adds the `arrivals` in turn, as if they had no homes, and moves other items on where that makes
// room. Once its tries have run out, it only adds those that fit as things are.
fn pack(puzzle: Puzzle, pass: Pass, arrivals: [Size]) -> List<Size?> {
  order = pass.bay_order(puzzle.bays)
  var packer = Packer {
    bays: puzzle.bays,
    items: puzzle.items,
    order,
    places: puzzle.items.map(it => it.home),
    tries_left: tries_for_one_order(pass),
  }

  for i in arrivals { packer.places[i] = none }
  for i in arrivals {
    packer.opened.clear()
    _ = packer.insert(i)
  }

  // Some may have been moved on for nothing.
  for i, item in puzzle.items {
    if item.home is some(home) and packer.places[i] != home { _ = packer.put(i, home) }
  }

  packer.places
}

type Packer {
  bays: [Bay],
  items: [Item],
  order: [Size],
  places: List<Size?>,
  opened: List<Size> = [],  // the bays in which this arrival has had room made, which is tried once
  tries_left: Int,
}

// If this returns false, every item is where it was.
fn Packer.insert(edit self, i: Size) -> Bool {
  choices =
    @order.filter(at => @items[i].may_join[at] and @items[i].figures.mass <= @bays[at].room())
  for at in choices {
    if @put(i, at) { return true }
  }

  for at in choices {
    if @opened.has(at) or @tries_left <= 0 { continue }
    @opened.push(at)
    before = copy @places
    if @push_into(i, at) { return true }
    @places = before
  }

  false
}

// Puts an item in a bay if it fits there as things are.
fn Packer.put(edit self, i: Size, at: Size) -> Bool {
  from = replace(edit @places[i], at)
  if @works(at) { return true }
  @places[i] = from
  false
}

// Puts an item in a bay, and moves others on until that works. Its rivals have to go. After them
// come those that have no place there to lose, and the heaviest.
fn Packer.push_into(edit self, i: Size, at: Size) -> Bool {
  others = @items_in(at).sorted_by(
    other => (
      not @items[i].rivals.has(other),
      @items[other].home == at,
      -@items[other].figures.mass.units,
    )
  )
  @places[i] = at
  for other in others {
    if @tries_left <= 0 { break }
    @places[other] = none
    if not @insert(other) { @places[other] = at } else if @works(at) { return true }
  }

  false
}

fn Packer.items_in(self, at: Size) -> List<Size> {
  positions(@items.size).filter(i => @places[i] == at)
}

fn Packer.works(edit self, at: Size) -> Bool {
  @tries_left -= 1
  aboard = @items_in(at)
  not aboard.any(i => @items[i].rivals.any(rival => @places[rival] == at))
    and fit.can_share(@bays[at].load + aboard.map(i => @items[i].figures), @bays[at].limit)
}

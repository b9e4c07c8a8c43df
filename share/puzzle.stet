// What Suggest has to solve, in the terms that packing.stet and search.stet share. They refer to
// each bay and item by its position.
import ./figures { Amount, Figures, Mass }
import ./fit

pub data Puzzle { bays: List<Bay>, items: List<Item> }

// A deck that may be added to.
pub data Bay {
  limit: Mass,
  load: List<Figures>,  // of the instruments that have to stay there
  acceptances: Int,     // that a change to it would clear
}

pub fn Bay.room(self) -> Amount { @limit - fit.total_mass(@load) }

// An instrument that may be moved.
pub data Item {
  id: Text,
  figures: Figures,
  home: Size?,           // the bay that it's in, after the unsent moves
  is_proposed: Bool,     // whether it has a deck before them
  may_join: List<Bool>,  // by bay
  rivals: List<Size>,    // the items that it lists, or that list it
}

// Costs are compared by their fields, in this order.
pub data Cost {
  left_out: Int = 0,  // items with no bay
  dropped: Int = 0,   // those of them that had a home
  uprooted: Int = 0,  // items that go from their home to another bay
  cleared: Int = 0,   // acceptances
}

pub Cost is Ordered

pub fn Cost.leaving_out(self, item: Item) -> Cost {
  Cost {
    ..self,
    left_out: @left_out + 1,
    dropped: @dropped + if item.home is none { 0 } else { 1 },
  }
}

// `places` has each item's bay, or none if it's left out.
pub data Layout { places: List<Size?>, cost: Cost }

pub fn Puzzle.layout(self, take places: List<Size?>) -> Layout {
  var cost = Cost {}, changed = Set<Size>()
  for i, item in @items {
    to = places[i] else {
      cost = cost.leaving_out(item)
      continue
    }

    if item.home == to { continue }
    changed.add(to)
    if item.home is some(home) {
      changed.add(home)
      cost.uprooted += 1
    }
  }

  cost.cleared = changed.keys().sum(at => @bays[at].acceptances)
  Layout { places, cost }
}

// One attempt to improve on a layout. It stays the same from start to finish.
pub data Pass {
  max_tries: Int,                    // a try tests one group
  may_drop: Bool = false,            // whether an item that isn't proposed may lose its home
  spares_acceptances: Bool = false,  // if not, it pays them no attention
}

pub fn Pass.may_leave_out(self, item: Item) -> Bool {
  item.home is none or (@may_drop and not item.is_proposed)
}

pub fn Pass.prefers(self, cost: Cost, other: Cost) -> Bool {
  if @spares_acceptances { return cost < other }
  Cost { ..cost, cleared: 0 } < Cost { ..other, cleared: 0 }
}

// The order in which it tries the bays.
pub fn Pass.bay_order(self, bays: [Bay]) -> List<Size> {
  order = positions(bays.size)
  if @spares_acceptances { order.sorted_by(at => bays[at].acceptances) } else { order }
}

pub fn positions(count: Size) -> List<Size> { List.filled_by(count, i => Size(i)) }

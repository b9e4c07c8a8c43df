// Makes a good layout quickly, for the search in suggest.stet to beat. On a large lander that
// search never gets back to its first choices, so it can't free a scarce or a strong deck that
// they've filled.
import ./fit
import ./suggest { Bay, Item }

// Adds the `arrivals` in turn, as if they had no homes, and moves other items on where that makes
// room. Gives each item's bay. `order` is that in which the bays are tried, and after `max_tries`
// no more room is made.
pub fn pack(
  bays: [Bay],
  items: [Item],
  arrivals: [Size],
  order: [Size],
  max_tries: Int,
) -> List<Size?> {
  var packer = Packer {
    bays,
    items,
    order,
    layout: items.map(it => it.home),
    tries_left: max_tries,
  }

  for i in arrivals { packer.layout[i] = none }
  for i in arrivals {
    packer.opened.clear()
    _ = packer.insert(i)
  }

  // Some may have been moved on for nothing.
  for i, item in items {
    if item.home is some(home) and packer.layout[i] != home { _ = packer.put(i, home) }
  }

  packer.layout
}

type Packer {
  bays: [Bay],
  items: [Item],
  order: [Size],
  layout: List<Size?>,
  opened: List<Size> = [],  // the bays in which this arrival has had room made, which is tried once
  tries_left: Int,
}

// If this returns false, the layout is as it was.
fn Packer.insert(edit self, i: Size) -> Bool {
  choices =
    @order.filter(at => @items[i].may_join[at] and @items[i].figures.mass <= @bays[at].room())
  for at in choices {
    if @put(i, at) { return true }
  }

  for at in choices {
    if @opened.has(at) or @tries_left <= 0 { continue }
    @opened.push(at)
    before = copy @layout
    if @push_into(i, at) { return true }
    @layout = before
  }

  false
}

// Puts an item in a bay if it fits there as things are.
fn Packer.put(edit self, i: Size, at: Size) -> Bool {
  from = replace(edit @layout[i], at)
  if @works(at) { return true }
  @layout[i] = from
  false
}

// Puts an item in a bay, and moves others on until that works. Its rivals have to go. After them
// come those that have no place there to lose, and the heaviest.
fn Packer.push_into(edit self, i: Size, at: Size) -> Bool {
  others = @items_in(at).sorted_by(
    other => (
      not @items[i].rivals.has(other),
      @items[other].home == at,
      -@items[other].figures.mass.units,
    )
  )
  @layout[i] = at
  for other in others {
    if @tries_left <= 0 { break }
    @layout[other] = none
    if not @insert(other) { @layout[other] = at } else if @works(at) { return true }
  }

  false
}

fn Packer.items_in(self, at: Size) -> List<Size> {
  List.filled_by(@items.size, i => Size(i)).filter(i => @layout[i] == at)
}

fn Packer.works(edit self, at: Size) -> Bool {
  @tries_left -= 1
  aboard = @items_in(at)
  not aboard.any(i => @items[i].rivals.any(rival => @layout[rival] == at))
    and fit.can_share(@bays[at].load + aboard.map(i => @items[i].figures), @bays[at].limit)
}

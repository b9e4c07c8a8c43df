// Goes through a puzzle's layouts one item at a time, until it has ruled out all but the best, or
// has used up its tries.
import ./fit
import ./puzzle { Bay, Cost, Item, Layout, Pass, Puzzle }

pub data Found { best: Layout, is_cut_short: Bool }

// Gives `to_beat` back unless it finds a layout that the pass prefers.
pub fn improve(puzzle: Puzzle, pass: Pass, take to_beat: Layout) -> Found {
  var search = Search {
    items: puzzle.items,
    pass,
    order: pass.bay_order(puzzle.bays),
    bays: puzzle.bays,
    best: to_beat,
    tries_left: pass.max_tries,
  }

  search.place_rest(Cost {})
  Found { best: search.best, is_cut_short: search.tries_left <= 0 }
}

type Search {
  items: [Item],
  pass: Pass,
  order: List<Size>,         // in which the bays are tried
  chosen: List<Size?> = [],  // a place for each item so far
  bays: List<Bay>,           // with the loads and the acceptances that those choices leave
  best: Layout,
  tries_left: Int,
}

fn Search.beats_best(self, cost: Cost) -> Bool { @pass.prefers(cost, @best.cost) }

// A cost only grows as items are placed, so a branch ends as soon as it can't beat the best.
fn Search.place_rest(edit self, cost: Cost) {
  if not @beats_best(cost) { return }
  item = @items.get(@chosen.size) else {
    @best = Layout { places: @chosen, cost }
    return
  }

  if @tries_left <= 0 { return }
  if item.home is some(home) { @try_bay(home, cost) }
  for i in 0..@bays.size {
    at = @order[i]
    if item.home != at { @try_move(item.home, at, cost) }
  }

  if @pass.may_leave_out(item) { @choose(none, cost.leaving_out(item)) }
}

// A move clears the acceptances of the bay that it leaves, and of the one that it joins.
fn Search.try_move(edit self, from: Size?, to: Size, cost: Cost) {
  joined = replace(edit @bays[to].acceptances, 0)
  if from is some(home) {
    left = replace(edit @bays[home].acceptances, 0)
    @try_bay(to, Cost {
      ..cost,
      uprooted: cost.uprooted + 1,
      cleared: cost.cleared + joined + left,
    })

    @bays[home].acceptances = left
  } else {
    @try_bay(to, Cost { ..cost, cleared: cost.cleared + joined })
  }

  @bays[to].acceptances = joined
}

fn Search.try_bay(edit self, at: Size, cost: Cost) {
  item = @items[@chosen.size]
  if not @beats_best(cost) or not item.may_join[at] { return }
  @tries_left -= 1
  if item.rivals.any(i => i < @chosen.size and @chosen[i] == at) { return }
  @bays[at].load.push(item.figures)
  if fit.can_share(@bays[at].load, @bays[at].limit) { @choose(at, cost) }
  _ = @bays[at].load.pop()
}

fn Search.choose(edit self, place: Size?, cost: Cost) {
  @chosen.push(place)
  @place_rest(cost)
  _ = @chosen.pop()
}

// Plays drawn runs of planning, and of other people's moves, and compares the planner with a model.
import random
import test_tabs { BrowserTab, css }
import server/scenarios { wait }
import /src/cast { Cast, both_proposed }
import /src/main { play }
import /src/people { engineer }
import /src/proposals { place }

type Choice = Int where 0 <= it <= 2

type Route = reload | link | back | address

type Step =
  | plan(instrument: Choice, place: Choice)
  | colleague_moves(instrument: Choice, place: Choice)
  | return_by(Route)

const names: List<Text> = ["Camera", "Mirror", "Drill"]
const choices: List<Text> = ["Top Fits", "Side Fits", "Take it off its deck"]

fn leave_and_return(tab: BrowserTab, route: Route) {
  if route is not :reload { tab.click("Lander") }
  match route {
    :reload => tab.reload()
    :link => tab.click("Planner")
    :back => tab.back()
    :address => tab.visit("/planner")
  }
}

// The menus need Chromium, which is too slow for the 200 runs that a test's parameters would get.
fn drawn_steps(seed: u64) -> List<Step> {
  var rng = random.new(seed)
  List.filled_by(40, _ => match rng.below(5) {
    0 | 1 => :plan(rng.below(3), rng.below(3))
    2 | 3 => :colleague_moves(rng.below(3), rng.below(3))
    else => :return_by(Route.all[rng.below(Route.all.size)])
  })
}

test "a plan has just the moves that its engineer has chosen, and nobody has made since"
    with scenarios, test_tabs {
  set_time_limit(5m)
  play(() => {
    Cast { eve, top, side, camera, mirror, drill, .. } = both_proposed()
    (flo, tab) = (engineer("flo"), eve.open_tab("/planner"))
    ids: List<Text> = [camera, mirror, drill]
    places: List<Text?> = [top, side, none]
    var saved: List<Int> = [0, 0, 1], planned: List<Int> = [0, 0, 1]
    for step in drawn_steps(each(1, 2, 3, 4, 5, 6)) {
      match step {
        :plan(which, to) => if planned[which] != to {
          tab.click("Choose a deck for {names[which]}")
          tab.click(choices[to])
          planned[which] = to
        }
        :colleague_moves(which, to) => {
          place(flo, places[to], [ids[which]])
          if planned[which] == saved[which] { planned[which] = to }
          saved[which] = to
          wait(15s)
        }
        :return_by(route) => leave_and_return(tab, route)
      }

      var moving = List<Text>()
      for i, name in names {
        if planned[i] != saved[i] { moving.push(name) }
      }

      expect tab.texts(css(".moved .named a")).sorted() == moving.sorted()
    }
  })
}

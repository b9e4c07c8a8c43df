// The small lander that most scenes start from, in each of its arrangements. screens/mission.tests
// has a fuller one.
import server/scenarios { TestClient }
import ../share/features { Features, ground, ground_and_shade, views }
import ../share/figures { Figures, Mass, modest, sample }
import ./answers { acceptance }
import ./decks { added_deck }
import ./instruments { entered }
import ./people { engineer, invited }
import ./proposals { moves_to, place, proposal }

// Eve is the engineer, and the rest are customers. Ann's camera and Bo's mirror are on the top
// deck. The drill is Cy's, and has no deck, unless an arrangement says otherwise.
pub data Cast {
  eve: TestClient,
  ann: TestClient,
  bo: TestClient,
  cy: TestClient,
  top: Text,
  side: Text,
  camera: Text,
  mirror: Text,
  drill: Text,
}

// What the decks and the instruments are like. As it stands, there's room for everything.
pub data Setting {
  top_limit: Mass = 40,
  top_has: Features = Features {},
  side_limit: Mass = 40,
  side_has: Features = Features {},
  camera: Figures = modest(),
  mirror: Figures = modest(),
  drill: Figures = modest(),
  drill_needs: Features = Features {},
  is_drill_bos: Bool = false,
}

// Nothing is on a deck yet.
fn assembled(setting: Setting) -> Cast {
  (eve, ann, bo, cy) = (engineer(), invited("Ann"), invited("Bo"), invited("Cy"))
  top = added_deck(eve, "Top", setting.top_limit, setting.top_has)
  side = added_deck(eve, "Side", setting.side_limit, setting.side_has)
  camera = entered(ann, "Camera", setting.camera)
  mirror = entered(bo, "Mirror", setting.mirror)
  drill =
    entered(if setting.is_drill_bos { bo } else { cy }, "Drill", setting.drill, setting.drill_needs)
  Cast { eve, ann, bo, cy, top, side, camera, mirror, drill }
}

fn accept_all(owned: [(TestClient, Text)]) {
  for (customer, id) in owned { customer.send(acceptance(customer, id)) }
}

// Neither Ann nor Bo has answered.
pub fn top_proposed(setting: Setting = Setting {}) -> Cast {
  cast = assembled(setting)
  place(cast.eve, cast.top, [cast.camera, cast.mirror])
  cast
}

pub fn top_agreed(setting: Setting = Setting {}) -> Cast {
  cast = top_proposed(setting)
  accept_all([(cast.ann, cast.camera), (cast.bo, cast.mirror)])
  cast
}

// The top deck is agreed, and has both views. Nothing gives off anything.
pub fn with_views() -> Cast {
  top_agreed(Setting { top_has: views, camera: sample(5), mirror: sample(5), drill: sample(5) })
}

// The top deck is agreed. The drill needs the ground, which only the weaker side deck has.
pub fn with_features() -> Cast {
  top_agreed(Setting {
    top_has: views,
    side_limit: 20,
    side_has: ground_and_shade,
    drill_needs: ground,
  })
}

// The drill is Bo's, and has the side deck to itself, so he has an instrument on each deck. Nobody
// has answered, and the limits are near enough for a test to break them.
pub fn both_proposed() -> Cast {
  cast = assembled(Setting {
    top_limit: 30,
    side_limit: 30,
    camera: sample(),
    mirror: sample(heat: 4, noise_tolerance: 5),
    drill: sample(),
    is_drill_bos: true,
  })

  moves = moves_to(cast.top, [cast.camera, cast.mirror]) + moves_to(cast.side, [cast.drill])
  cast.eve.send(proposal(cast.eve, moves))
  cast
}

pub fn both_agreed() -> Cast {
  cast = both_proposed()
  accept_all([(cast.ann, cast.camera), (cast.bo, cast.mirror), (cast.bo, cast.drill)])
  cast
}

// All three have accepted the top deck. Their figures differ, and they were proposed in another
// order than they were entered, so that a mix-up shows.
pub fn all_on_top() -> Cast {
  cast = assembled(Setting {
    side_limit: 20,
    camera: sample(5, 1.5, 10, 2, 8),
    mirror: sample(12.5, 0, 6, 0.5, 20),
    drill: sample(18, 4, 1200, 6, 30),
  })

  place(cast.eve, cast.top, [cast.drill, cast.camera, cast.mirror])
  accept_all([(cast.ann, cast.camera), (cast.bo, cast.mirror), (cast.cy, cast.drill)])
  cast
}

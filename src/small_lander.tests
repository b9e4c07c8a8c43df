// Landers with room for everything, for the tests of roles, concerns, terms and suggestions.
import server/scenarios { TestClient }
import ../share/features { ground, ground_and_shade, views }
import ../share/figures { Figures, Mass, sample }
import ./account { signed_in }
import ./answers { acceptance }
import ./decks { added_deck }
import ./instruments { entered }
import ./people { engineer, invited }
import ./proposals { place }

// Eve is the engineer, and Ann, Bo and Cy are customers.
pub data SmallLander {
  admin: TestClient,
  eve: TestClient,
  ann: TestClient,
  bo: TestClient,
  cy: TestClient,
  top: Text,
  side: Text,
  camera: Text,
  mirror: Text,
  probe: Text,
}

pub fn modest(mass: Mass = 5) -> Figures { sample(mass, 1, 10, 1, 10) }

// Ann's camera and Bo's mirror are on the top deck, unanswered. Cy's probe has no deck.
pub fn small_lander() -> SmallLander {
  (admin, eve) = (signed_in("admin"), engineer())
  (ann, bo, cy) = (invited("Ann"), invited("Bo"), invited("Cy"))
  (top, side) = (added_deck(eve, "Top", 40), added_deck(eve, "Side", 40))
  camera = entered(ann, "Camera", modest())
  mirror = entered(bo, "Mirror", modest())
  probe = entered(cy, "Probe", modest())
  place(eve, top, [camera, mirror])
  SmallLander { admin, eve, ann, bo, cy, top, side, camera, mirror, probe }
}

pub data FeaturedLander {
  eve: TestClient,
  ann: TestClient,
  bo: TestClient,
  cy: TestClient,
  top: Text,
  belly: Text,
  camera: Text,
  mirror: Text,
  drill: Text,
}

// Ann's camera and Bo's mirror have accepted the top deck. Cy's drill has no deck, and needs the
// ground, which only the belly has.
pub fn featured_lander() -> FeaturedLander {
  (eve, ann, bo, cy) = (engineer(), invited("Ann"), invited("Bo"), invited("Cy"))
  (top, belly) = (added_deck(eve, "Top", 40, views), added_deck(eve, "Belly", 20, ground_and_shade))
  camera = entered(ann, "Camera", modest())
  mirror = entered(bo, "Mirror", modest())
  drill = entered(cy, "Drill", modest(), ground)
  place(eve, top, [camera, mirror])
  for (customer, id) in [(ann, camera), (bo, mirror)] { customer.send(acceptance(customer, id)) }
  FeaturedLander { eve, ann, bo, cy, top, belly, camera, mirror, drill }
}

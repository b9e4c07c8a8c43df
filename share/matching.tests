import ./features { ground, ground_and_shade, sky, views }
import ./figures { Mass, sample }
import ./names { Name }

fn instrument(name: Name, figures: Figures) -> Instrument { Instrument { id: name, name, figures } }

fn deck(mass_limit: Mass) -> Deck { Deck { id: "{mass_limit}", name: "Deck", mass_limit } }

// No two figures are alike, so a reason that takes the wrong one reads differently.
const drill = instrument("Drill", sample(20, 11, 1, 12, 2))
const oven = instrument("Oven", sample(10.5, 13, 3, 14, 4))

test "each reason names who is hurt, by what and by how much" {
  expect reasons_apart(drill, oven, [deck(15), deck(30), deck(25)]) == [
    Reason { kind: :mass, text: "Together they're 30.5 MU, and no deck takes over 30." },
    Reason { kind: :heat, text: "Drill would get 13 HU of heat, and tolerates 1." },
    Reason { kind: :heat, text: "Oven would get 11 HU of heat, and tolerates 3." },
    Reason { kind: :noise, text: "Drill would get 14 NU of noise, and tolerates 2." },
    Reason { kind: :noise, text: "Oven would get 12 NU of noise, and tolerates 4." },
  ]
}

test "with no decks, even the largest masses rule nothing out" {
  heaviest = sample(mass: 1_000_000)
  expect clashes(heaviest, heaviest, []).is_empty()
}

test "an instrument with new figures isn't its own neighbor" {
  lighter = instrument("Drill", sample())
  group = Group { deck: deck(30), instruments: [oven, drill] }
  expect with_instrument(group, lighter).instruments == [lighter, oven]
}

const featured: List<Deck> = [
  Deck { ..deck(40), features: views },
  Deck { ..deck(20), features: ground_and_shade },
]

const camera = Instrument { ..instrument("Camera", sample(5)), needs: sky }
const mirror = instrument("Mirror", sample(5))

fn digger(mass: Mass) -> Instrument {
  Instrument { ..instrument("Drill", sample(mass)), needs: ground }
}

fn said(a: Instrument, b: Instrument, decks: [Deck]) -> List<Text> {
  reasons_apart(a, b, decks).map(it => it.text)
}

test "if no deck suits both, nothing is said of mass" {
  expect said(camera, digger(each(5, 36)), featured) == ["No deck has all that they need."]
}

test "mass is judged by the strongest deck that suits both" {
  expect said(mirror, digger(each(5, 15)), featured).is_empty()
  expect said(mirror, digger(15.1), featured)
    == ["Together they're 20.1 MU, and no deck that suits both takes over 20."]
}

test "with no decks, needs rule nothing out, but either one's list does" {
  expect said(camera, digger(36), []).is_empty() and not is_suited_by_none(camera, [])
  wary = Instrument { ..camera, apart_from: ["Drill"] }
  expect said(wary, digger(36), []) == ["Camera must be kept apart from Drill."]
  expect said(digger(36), wary, []) == ["Camera must be kept apart from Drill."]
}

test "one kind of reason doesn't hide another" {
  hot = Instrument { ..digger(5), figures: sample(heat: 101), apart_from: ["Camera"] }
  expect said(Instrument { ..camera, apart_from: ["Drill"] }, hot, featured) == [
    "Camera would get 101 HU of heat, and tolerates 100.",
    "No deck has all that they need.",
    "Camera must be kept apart from Drill.",
    "Drill must be kept apart from Camera.",
  ]
}

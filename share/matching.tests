import ./figures { Mass, sample }
import ./lander { Name }

fn instrument(name: Name, figures: Figures) -> Instrument { Instrument { id: name, name, figures } }

fn deck(mass_limit: Mass) -> Deck { Deck { id: "{mass_limit}", name: "Deck", mass_limit } }

// No two figures are alike, so a reason that takes the wrong one reads differently.
const drill = instrument("Drill", sample(20, 11, 1, 12, 2))
const oven = instrument("Oven", sample(10.5, 13, 3, 14, 4))

test "each reason names who is hurt, by what and by how much" {
  expect reasons_apart(drill, oven, [deck(15), deck(30), deck(25)]) == [
    Reason { kind: :mass, text: "Together they're 30.5 MU, and no deck takes over 30." },
    Reason { kind: :heat, text: "Drill would get 13 HU of heat, and tolerates 1." },
    Reason { kind: :heat, text: "Oven would get 11 HU of heat, and tolerates 3." },
    Reason { kind: :noise, text: "Drill would get 14 NU of noise, and tolerates 2." },
    Reason { kind: :noise, text: "Oven would get 12 NU of noise, and tolerates 4." },
  ]
}

test "with no decks, even the largest masses rule nothing out" {
  heaviest = sample(mass: 1_000_000)
  expect clashes(heaviest, heaviest, []).is_empty()
}

test "an instrument with new figures isn't its own neighbor" {
  lighter = instrument("Drill", sample())
  group = Group { deck: deck(30), instruments: [oven, drill] }
  expect with_instrument(group, lighter).instruments == [lighter, oven]
}

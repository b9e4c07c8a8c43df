// Long names, descriptions and messages stay in their places, on a desktop and on a phone.
import test_tabs { BoundingBox, BrowserTab, css }
import server/scenarios
import /share/figures { sample }
import /share/lander { Details }
import /src/account { joined }
import /src/decks { added_deck, engineer }
import /src/instruments { entered }
import /src/main { play }
import /src/people { invited_as }
import /src/proposals { place }

with scenarios, test_tabs

const widths = [1280, 390]
const link = "https://example.com/" + "a".repeat(230)

fn is_inside(inner: BoundingBox, outer: BoundingBox) -> Bool {
  outer.x <= inner.x
    and inner.x + inner.width <= outer.x + outer.width
    and outer.y <= inner.y
    and inner.y + inner.height <= outer.y + outer.height
}

test "a team's name and its instrument's mass can be read whole in their deck's card" {
  play(() => {
    teams = [
      "NASA Goddard Space Flight Center",
      "Johns Hopkins University Applied Physics Laboratory",
    ]
    eve = engineer()
    top = added_deck(eve, "Top", 40)
    _ = added_deck(eve, "Belly", 40)
    for i, team in teams {
      place(eve, top, [entered(invited_as(team, "team{i}"), "Camera {i}", sample(5))])
    }

    tab = eve.open_tab("/")
    lines = css(".deck-cards .named small")
    for width in widths {
      tab.resize(width, 900)
      card = tab.bounding_box(css(".deck-cards > :first-child"))
      expect tab.texts(lines) == teams.map(it => "{it} · 5 MU")
      expect tab.bounding_boxes(lines).all(it => is_inside(it, card))
      expect not tab.overflows_horizontally(lines) and not tab.overflows_horizontally(css("html"))
    }
  })
}

test "a description with a long link doesn't widen its page" {
  play(() => {
    ann = joined("ann")
    details = Details { name: "Camera", description: "See {link}", figures: sample() }
    tab = ann.open_tab("/instruments/{ann.send(Server.instruments.add(details))}")
    tab.resize(390, 900)
    expect not tab.overflows_horizontally(css("html"))
  })
}

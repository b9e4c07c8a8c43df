// Long names, descriptions and messages stay in their places, on a desktop and on a phone.
import test_tabs { BoundingBox, BrowserTab, css, role }
import server/scenarios { TestClient, wait }
import /share/figures { sample }
import /share/lander { Details }
import /share/names { Name }
import /src/answers { concern }
import /src/decks { added_deck }
import /src/instruments { entered, new_list }
import /src/messages
import /src/main { play }
import /src/people { engineer, invited }
import /src/proposals { place }

with scenarios, test_tabs

const widths = [1280, 390]
const link = "https://example.com/" + "a".repeat(230)

fn is_inside(inner: BoundingBox, outer: BoundingBox) -> Bool {
  outer.x <= inner.x
    and inner.x + inner.width <= outer.x + outer.width
    and outer.y <= inner.y
    and inner.y + inner.height <= outer.y + outer.height
}

test "a team's name and its instrument's mass can be read whole in their deck's card" {
  play(() => {
    teams = [
      "NASA Goddard Space Flight Center",
      "Johns Hopkins University Applied Physics Laboratory",
    ]
    eve = engineer()
    top = added_deck(eve, "Top", 40)
    _ = added_deck(eve, "Belly", 40)
    for i, team in teams {
      place(eve, top, [entered(invited(team, login: "team{i}"), "Camera {i}", sample(5))])
    }

    tab = eve.open_tab("/")
    lines = css(".deck-cards .named small")
    for width in widths {
      tab.resize(width, 900)
      card = tab.bounding_box(css(".deck-cards > :first-child"))
      expect tab.texts(lines) == teams.map(it => "{it} · 5 MU")
      expect tab.bounding_boxes(lines).all(it => is_inside(it, card))
      expect not tab.overflows_horizontally(lines) and not tab.overflows_horizontally(css("html"))
    }
  })
}

test "a description with a long link doesn't widen its page" {
  play(() => {
    ann = invited("ann")
    details = Details { name: "Camera", description: "See {link}", figures: sample() }
    tab = ann.open_tab("/instruments/{ann.send(Server.instruments.add(details))}")
    tab.resize(390, 900)
    expect not tab.overflows_horizontally(css("html"))
  })
}

// ## Every screen

data Crew { eve: TestClient, ann: TestClient, deck: Text, mine: Text, neighbor: Text }

// The first letter tells these apart, and "W" is the widest.
fn longest(first: Str, size: Size = 40) -> Text { first + "W".repeat(size - 1) }

// Ann's C and Bo's M share the deck T. D and W have no deck, and each has a list.
fn with_longest_texts() -> Crew {
  eve = invited(longest("E", 100), :engineer, login: "eve")
  (ann, bo) = (invited(longest("W", 100), login: "ann"), invited(longest("B", 100), login: "bo"))
  deck = added_deck(eve, longest("T"), 40)
  _ = added_deck(eve, longest("W"), 20)
  details = Details { name: longest("C"), description: link, figures: sample(5) }
  (mine, neighbor) =
    (ann.send(Server.instruments.add(details)), entered(bo, longest("M"), sample(30)))
  _ = bo.send(new_list(bo, entered(bo, longest("D")), [mine, neighbor]))
  _ = ann.send(new_list(ann, entered(ann, longest("W")), [neighbor]))
  place(eve, deck, [mine, neighbor])
  bo.send(concern(bo, neighbor, link))
  for text in [longest("W", 2_000), link] { ann.send(Server.messages.send(mine, text)) }
  Crew { eve, ann, deck, mine, neighbor }
}

const holders = "html, header, main, section, aside, dialog, form, ul, li, td, h1, h2, p, a, small, button, label, .card, .row, .named, .column, .moonscape, [role=menu], [role=menuitem], [role=option], [role=tooltip]"

// The latest messages and the pairs' row names end in an ellipsis, a row's menu button is set into
// the margin, and the last is only for screen readers.
const may_overflow = ".inbox p, .pairs td:first-child, td:has([aria-haspopup]), .sr-only"

fn all_fits(tab: BrowserTab) -> Bool {
  not tab.overflows_horizontally(css(":is({holders}):not({may_overflow})"))
}

test "on no screen does the longest text run out of what holds it" {
  set_time_limit(5m)
  play(() => {
    Crew { eve, ann, deck, mine, .. } = with_longest_texts()
    shared: List<Text> = ["/", "/instruments", "/pairs", "/account", "/decks/{deck}"]
    tabs = ["neighbors", "messages", "history"].map(it => "/instruments/{mine}?tab={it}")
    tours: List<(TestClient, List<Text>)> = [
      (ann, tabs + ["/instruments/new", "/instruments/{mine}/edit"]),
      (eve, ["/people", "/planner"]),
    ]
    for (person, own) in tours {
      tab = person.open_tab("/")
      for path in shared + own {
        tab.visit(path)
        for width in widths {
          tab.resize(width, 900)
          expect all_fits(tab)
        }
      }
    }
  })
}

test "nor in a menu, a dialog, a warning or a tip" {
  set_time_limit(5m)
  play(() => {
    Crew { eve, ann, mine, neighbor, .. } = with_longest_texts()
    (form, tab) = (ann.open_tab("/instruments/{mine}/edit"), eve.open_tab("/"))
    width = each(widths)
    for it in [form, tab] { it.resize(width, 900) }
    form.type("Keep apart from", "M")
    expect all_fits(form)
    form.click(role(:option, longest("M")))
    expect all_fits(form)

    tab.hover(css(".shelf .concerned"))
    wait(2s)
    expect tab.is_visible(role(:tooltip)) and all_fits(tab)
    menu: Text = "Choose a deck for {longest("D")}"
    rounds: List<(Text, List<Text>)> = [
      ("/instruments", [css("button:not(th *)", text: "Customer")]),
      ("/instruments/{neighbor}", ["Withdraw"]),
      ("/planner", [menu, "{longest("T")} Doesn't fit", menu, "{longest("W")} Fits", "Propose"]),
      ("/planner", ["Edit {longest("T")}"]),
    ]
    for (path, presses) in rounds {
      tab.visit(path)
      for target in presses {
        tab.click(target)
        expect all_fits(tab)
      }
    }
  })
}

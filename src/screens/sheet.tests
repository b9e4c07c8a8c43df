// "Download sheet", on a deck's page.
import csv
import test_tabs { BrowserTab, css }
import server/scenarios { checkpoint, move_clock, wait }
import /src/cast { Cast, all_on_top }
import /src/decks { added_deck, removal }
import /src/history
import /src/main { play }
import /src/overview
import /src/people { engineer }
import /src/proposals { place }
import /src/sheets { file_with }
import ./mission { planned }
import ./planner { choose }

with scenarios, test_tabs

// The name and the text of each file that the tab has saved.
fn files(tab: BrowserTab) -> List<(Text, Text)> {
  tab.downloads().map(it => (it.name, it.body.utf8() else panic("it isn't UTF-8")))
}

test "a customer and an engineer with an unsent plan get the deck as it's saved, and nothing changes" {
  play(() => {
    move_clock(-1248h)  // from 1 March to 8 January
    Cast { eve, ann, top, .. } = all_on_top()
    wait(1m)
    (lander, events) =
      (eve.send(Server.overview.get()), eve.send(Server.history.recent(none, none)))
    since = checkpoint()
    office = eve.open_tab("/planner")
    choose(office, "Mirror", "Side Fits")
    office.visit("/decks/{top}")
    expected = file_with([
      "Top,40,Camera,Ann,5,1.5,4,10,2,6.5,8,Accepted,",
      "Top,40,Mirror,Bo,12.5,0,5.5,6,0.5,8,20,Accepted,",
      "Top,40,Drill,Cy,18,4,1.5,1200,6,2.5,30,Accepted,",
    ])
    for tab in [ann.open_tab("/decks/{top}"), office] {
      tab.click("Download sheet")
      expect files(tab) == [("Top 2027-01-08.csv", expected)]
      expect tab.is_visible("Agreed")
    }

    wait(1m)
    expect eve.send(Server.overview.get()) == lander
    expect eve.send(Server.history.recent(none, none)) == events
    for name in ["ann", "bo", "cy", "eve", "admin"] {
      expect since.outgoing_calls("MAIL {name}@example.com").is_empty()
    }
  })
}

test "each deck's sheet reads as its page does" {
  play(() => {
    crew = planned()
    for i, deck in crew.imani.send(Server.overview.get()).decks {
      tab = crew.imani.open_tab("/decks/{deck.id}")
      tab.click("Download sheet")
      rows = csv.rows(files(tab)[i].1, ',')[1..]
      expect rows.all(it => tab.has_text(css(".mass .reading"), " of {it[1]} MU"))
      expect tab.texts(css("td .named a")) == rows.map(it => it[2])
      expect tab.texts(css("td .named small")) == rows.map(it => "{it[3]} · {it[4]} MU")
      expect tab.texts(css(".output > span")) == rows.flat_map(it => ["{it[5]} HU", "{it[8]} NU"])
      expect tab.texts(css(".heat .reading")) == rows.map(it => "{it[6]} of {it[7]} HU")
      expect tab.texts(css(".noise .reading")) == rows.map(it => "{it[9]} of {it[10]} NU")
      expect tab.texts(css("td .badge")) == rows.map(it => it[11])
    }
  })
}

test "a second download has the day and the deck as they are by then" {
  play(() => {
    Cast { eve, cy, side, mirror, .. } = all_on_top()
    tab = cy.open_tab("/decks/{side}")
    tab.click("Download sheet")
    move_clock(15h)  // to just after midnight in UTC
    place(eve, side, [mirror])
    tab.click("Download sheet")
    expect files(tab) == [
      ("Side 2027-03-01.csv", file_with([])),
      ("Side 2027-03-02.csv", file_with(["Side,20,Mirror,Bo,12.5,0,0,6,0.5,0,20,Not answered,"])),
    ]
  })
}

test "a deck whose name has a slash and an accent can be downloaded" {
  play(() => {
    eve = engineer()
    tab = eve.open_tab("/decks/{added_deck(eve, "Fore/aft é", 40)}")
    tab.click("Download sheet")

    // A real browser goes on to replace the slash.
    expect files(tab) == [("Fore/aft é 2027-03-01.csv", file_with([]))]
  })
}

test "a deck that's removed just as its sheet is asked for gives no file, and the page says why" {
  play(() => {
    Cast { eve, cy, side, .. } = all_on_top()
    tab = cy.open_tab("/decks/{side}")
    tab.set_network(:late_request(5s), only: "sheets/of_deck")
    tab.click("Download sheet")
    eve.send(removal(eve, side))
    wait(6s)
    expect files(tab).is_empty() and tab.screen().contains("There's no such deck.")
  })
}

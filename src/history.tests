import test_tabs { css }
import server/scenarios { TestClient, checkpoint, wait }
import ../share/figures { sample }
import ./answers { concern }
import ./cast { Cast, all_on_top, both_agreed, with_views }
import ./deck_mail { only_mail }
import ./instruments { entered, new_figures, withdrawal }
import ./main { play }
import ./proposals { loads, place }
import ./screens/lists { add_to_list }

fn entries(person: TestClient, about: Text?) -> List<(Text, Happening, Text, Int)> {
  person.send(Server.history.recent(about, none)).entries
    .map(it => (it.actor, it.what, it.deck, it.cleared))
}

test "an instrument's history says who did what, and how many acceptances it cleared"
    with scenarios {
  play(() => {
    Cast { eve, ann, bo, side, camera, .. } = both_agreed()
    place(eve, side, [camera])
    _ = ann.send(new_figures(ann, camera, sample(mass: 25)))
    ann.send(withdrawal(ann, camera))
    expect entries(bo, camera) == [
      ("Ann", :withdrawn, "", 0),
      ("Ann", :stopped_fitting, "Side", 0),
      ("Ann", :changed(sample(), sample(mass: 25)), "Side", 0),
      ("Eve", :placed, "Side", 1),
      ("Eve", :taken_off, "Top", 2),
      ("Ann", :answered(:accepted), "Top", 0),
      ("Eve", :placed, "Top", 0),
      ("Ann", :entered, "", 0),
    ]
  })
}

test "a deck's history is only its own, and the lander's comes in pages" with scenarios {
  play(() => {
    Cast { bo, side, .. } = both_agreed()
    expect entries(bo, side)
      == [("Bo", :answered(:accepted), "Side", 0), ("Eve", :placed, "Side", 0)]

    first = bo.send(Server.history.recent(none, none))
    second = bo.send(Server.history.recent(none, first.next))
    expect first.entries.size == 8 and second.next is none
    expect second.entries.map(it => (it.instrument, it.what)) == [("Camera", :entered)]
  })
}

test "a save that changes several things counts the cleared acceptances once, with the figures"
    with scenarios, test_tabs {
  play(() => {
    Cast { ann, camera, mirror, .. } = with_views()
    tab = ann.open_tab("/instruments/{camera}/edit")
    tab.type("Mass", "6")
    tab.click("Shade")
    add_to_list(tab, "Drill")
    tab.click("Save")
    expect loads(ann) == ["Mirror", ""] and instruments.shown(ann, mirror).answer is none
    tab.click("History")
    expect tab.texts(css(".history p"))[..4] == [
      "Camera came off Top, since what it now asks for can't be met there.",
      "Ann changed what Camera is kept apart from: added Drill.",
      "Ann changed what Camera needs: added Shade.",
      "Ann changed Camera: mass 5 → 6.",
    ]
    expect tab.texts(css(".history li:nth-child(4) .warning")) == ["Cleared 2 acceptances"]
    expect tab.count(css(".history .warning")) == 1
  })
}

test "a withdrawal counts the acceptances that it clears, and not the concerns" with scenarios {
  play(() => {
    Cast { ann, bo, top, camera, mirror, .. } = all_on_top()
    bo.send(concern(bo, mirror, "Too dusty."))
    ann.send(withdrawal(ann, camera))
    expect entries(bo, top)[..2]
      == [("Ann", :withdrawn, "Top", 2), ("Bo", :answered(:concerned), "Top", 0)]
  })
}

test "of two arrivals in one proposal, the first clears the acceptances, and each customer gets one mail"
    with scenarios {
  play(() => {
    Cast { eve, cy, top, .. } = with_views()
    arrivals = [entered(cy, "Lamp", sample(5)), entered(cy, "Lens", sample(5))]
    wait(1m)
    since = checkpoint()
    place(eve, top, arrivals)
    wait(1m)
    newest = eve.send(Server.history.recent(top, none)).entries[..2]
    expect newest.map(it => (it.instrument, it.what, it.cleared))
      == [("Lens", :placed, 0), ("Lamp", :placed, 2)]
    expect only_mail("ann", since, 1) == "Camera: the group on Top needs your answer."
    expect only_mail("bo", since, 1) == "Mirror: the group on Top needs your answer."
    expect only_mail("cy", since, 3)
      == "Drill: it's on no deck. Lamp: the group on Top needs your answer. Lens: the group on Top needs your answer."
  })
}

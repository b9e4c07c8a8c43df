import server/scenarios { TestClient }
import ../share/figures { sample }
import ./cast { Cast, both_agreed }
import ./instruments { new_figures, withdrawal }
import ./main { play }
import ./proposals { place }

fn entries(person: TestClient, about: Text?) -> List<(Text, Happening, Text, Int)> {
  person.send(Server.history.recent(about, none)).entries
    .map(it => (it.actor, it.what, it.deck, it.cleared))
}

test "an instrument's history says who did what, and how many acceptances it cleared"
    with scenarios {
  play(() => {
    Cast { eve, ann, bo, side, camera, .. } = both_agreed()
    place(eve, side, [camera])
    _ = ann.send(new_figures(ann, camera, sample(mass: 25)))
    ann.send(withdrawal(ann, camera))
    expect entries(bo, camera) == [
      ("Ann", :withdrawn, "", 0),
      ("Ann", :stopped_fitting, "Side", 0),
      ("Ann", :changed(sample(), sample(mass: 25)), "Side", 0),
      ("Eve", :placed, "Side", 1),
      ("Eve", :taken_off, "Top", 2),
      ("Ann", :answered(:accepted), "Top", 0),
      ("Eve", :placed, "Top", 0),
      ("Ann", :entered, "", 0),
    ]
  })
}

test "a deck's history is only its own, and the lander's comes in pages" with scenarios {
  play(() => {
    Cast { bo, side, .. } = both_agreed()
    expect entries(bo, side)
      == [("Bo", :answered(:accepted), "Side", 0), ("Eve", :placed, "Side", 0)]

    first = bo.send(Server.history.recent(none, none))
    second = bo.send(Server.history.recent(none, first.next))
    expect first.entries.size == 8 and second.next is none
    expect second.entries.map(it => (it.instrument, it.what)) == [("Camera", :entered)]
  })
}

import test_tabs { css }
import server/scenarios { checkpoint, wait }
import /share/features { Features, ground_and_shade, sky, views }
import /src/answers { accepted }
import /src/decks { change_features }
import /src/instruments { new_needs, shown }
import /src/main { play }
import /src/proposals { loads, place }
import /src/small_lander { FeaturedLander, featured_lander }
import ./planner { choose }

with scenarios, test_tabs

test "the planner says what a deck lacks, and a proposal that's sent anyway is refused whole" {
  play(() => {
    FeaturedLander { eve, cy, top, drill, .. } = featured_lander()
    lacks = "Drill needs Ground access, which this deck lacks."
    tab = eve.open_tab("/planner")
    expect tab.texts(css(".pool .term")) == ["Needs Ground access"]
    choose(tab, "Drill", "Top Doesn't fit")
    expect tab.texts(css(".broken .reasons li")) == [lacks] and tab.is_disabled("Propose")
    expect place(eve, top, [drill]) fails e and e.message == "That doesn't work on Top. {lacks}"
    expect accepted(eve) == "Camera Mirror" and loads(eve) == ["Camera Mirror", ""]

    _ = cy.send(new_needs(cy, drill, ground_and_shade))
    expect cy.open_tab("/instruments/{drill}").texts(css(".deck-choice .reasons li"))
      == [lacks, "Drill needs Shade, which this deck lacks."]
  })
}

test "a need that its deck meets clears nothing, and keeps that feature there" {
  play(() => {
    FeaturedLander { eve, ann, bo, top, camera, .. } = featured_lander()
    wait(1m)
    since = checkpoint()
    tab = ann.open_tab("/instruments/{camera}/edit")
    tab.click("Sky view")
    expect tab.has_text(css(".forecast"), "the acceptances on Top stand.")
    tab.click("Save")
    wait(1m)
    expect accepted(eve) == "Camera Mirror" and since.outgoing_calls("MAIL").is_empty()

    seen = bo.open_tab("/instruments/{camera}?tab=history")
    expect seen.texts(css(".term")) == ["Needs Sky view"]
    expect seen.texts(css(".history p"))[0] == "Ann changed what Camera needs: added Sky view."
    expect seen.count(css(".history .warning")) == 0

    planner = eve.open_tab("/planner")
    planner.click("Edit Top")
    planner.click("Sky view")
    planner.click("Save")
    expect planner.texts(css(".field-error")) == ["Camera is on this deck, and needs Sky view."]
    _ = eve.send(change_features(eve, top, sky))
    expect accepted(eve) == "Camera Mirror"
  })
}

test "a need that its deck lacks is saved after a warning, and takes just that instrument off" {
  play(() => {
    FeaturedLander { eve, ann, camera, .. } = featured_lander()
    tab = ann.open_tab("/instruments/{camera}/edit")
    tab.click("Shade")
    expect tab.is_visible("Saving takes it off Top, and clears every acceptance there.")
    expect tab.is_visible("Camera needs Shade, which this deck lacks.")
    tab.click("Save")
    expect shown(eve, camera).needs == Features { shade: true }
    expect accepted(eve) == "" and loads(eve) == ["Mirror", ""]
    tab.click("History")
    expect tab.texts(css(".history p"))[..2] == [
      "Camera came off Top, since what it now asks for can't be met there.",
      "Ann changed what Camera needs: added Shade.",
    ]
    expect tab.texts(css(".history .warning")) == ["Cleared 2 acceptances"]
  })
}

test "needs are their customer's alone to change" {
  play(() => {
    FeaturedLander { eve, cy, camera, .. } = featured_lander()
    for person in [eve, cy] {
      expect person.send(new_needs(person, camera, views)) fails e and e.kind is :forbidden
    }
  })
}

import test_tabs { css }
import server/scenarios { checkpoint, wait }
import /share/features { Features, ground_and_shade, sky, views }
import /share/figures { modest }
import /src/answers { accepted }
import /src/cast { Cast, with_features, with_views }
import /src/decks { change_features }
import /src/instruments { entered, new_figures, new_list, new_needs, shown }
import /src/main { play }
import /src/overview
import /src/people { engineer, invited }
import /src/proposals { loads, moves_to, place, proposal }
import ./concerns { needing_an_engineer }
import ./planner { choose }

with scenarios, test_tabs

test "the planner says what a deck lacks, and a proposal that's sent anyway is refused whole" {
  play(() => {
    Cast { eve, cy, top, drill, .. } = with_features()
    lacks = "Drill needs Ground access, which this deck lacks."
    tab = eve.open_tab("/planner")
    expect tab.texts(css(".pool .term")) == ["Needs Ground access"]
    choose(tab, "Drill", "Top Doesn't fit")
    expect tab.texts(css(".broken .reasons li")) == [lacks] and tab.is_disabled("Propose")
    expect place(eve, top, [drill]) fails e and e.message == "That doesn't work on Top. {lacks}"
    expect accepted(eve) == "Camera Mirror" and loads(eve) == ["Camera Mirror", ""]

    _ = cy.send(new_needs(cy, drill, ground_and_shade))
    expect cy.open_tab("/instruments/{drill}").texts(css(".deck-choice .reasons li"))
      == [lacks, "Drill needs Shade, which this deck lacks."]
  })
}

test "a need that its deck meets clears nothing, and keeps that feature there" {
  play(() => {
    Cast { eve, ann, bo, top, camera, .. } = with_features()
    wait(1m)
    since = checkpoint()
    tab = ann.open_tab("/instruments/{camera}/edit")
    tab.click("Sky view")
    expect tab.has_text(css(".forecast"), "the acceptances on Top stand.")
    tab.click("Save")
    wait(1m)
    expect accepted(eve) == "Camera Mirror" and since.outgoing_calls("MAIL").is_empty()

    seen = bo.open_tab("/instruments/{camera}?tab=history")
    expect seen.texts(css(".term")) == ["Needs Sky view"]
    expect seen.texts(css(".history p"))[0] == "Ann changed what Camera needs: added Sky view."
    expect seen.count(css(".history .warning")) == 0

    planner = eve.open_tab("/planner")
    planner.click("Edit Top")
    planner.click("Sky view")
    planner.click("Save")
    expect planner.texts(css(".field-error")) == ["Camera is on this deck, and needs Sky view."]
    _ = eve.send(change_features(eve, top, sky))
    expect accepted(eve) == "Camera Mirror"
  })
}

test "taking away features names each need, unless the limit is too low as well" {
  play(() => {
    Cast { eve, ann, bo, camera, mirror, .. } = with_views()
    _ = ann.send(new_needs(ann, camera, views))
    _ = bo.send(new_needs(bo, mirror, sky))
    was = eve.send(Server.overview.get())
    tab = eve.open_tab("/planner")
    for target in ["Edit Top", "Sky view", "Earth view", "Save"] { tab.click(target) }
    expect tab.texts(css(".field-error")) == [
      "Camera is on this deck, and needs Sky view. Camera is on this deck, and needs Earth view. Mirror is on this deck, and needs Sky view.",
    ]

    tab.type("Mass limit", "9.9")
    tab.click("Save")
    expect tab.texts(css(".field-error"))
      == ["This deck already carries 10 MU. Take something off first."]
    expect eve.send(Server.overview.get()) == was and accepted(eve) == "Camera Mirror"
  })
}

test "a need that its deck lacks is saved after a warning, and takes just that instrument off" {
  play(() => {
    Cast { eve, ann, camera, .. } = with_features()
    tab = ann.open_tab("/instruments/{camera}/edit")
    tab.click("Shade")
    expect tab.is_visible("Saving takes it off Top, and clears every acceptance there.")
    expect tab.is_visible("Camera needs Shade, which this deck lacks.")
    tab.click("Save")
    expect shown(eve, camera).needs == Features { shade: true }
    expect accepted(eve) == "" and loads(eve) == ["Mirror", ""]
    tab.click("History")
    expect tab.texts(css(".history p"))[..2] == [
      "Camera came off Top, since what it now asks for can't be met there.",
      "Ann changed what Camera needs: added Shade.",
    ]
    expect tab.texts(css(".history .warning")) == ["Cleared 2 acceptances"]
  })
}

test "needs are their customer's alone to change" {
  play(() => {
    Cast { eve, cy, camera, .. } = with_features()
    for person in [eve, cy] {
      expect person.send(new_needs(person, camera, views)) fails e and e.kind is :forbidden
    }
  })
}

test "an instrument that no deck suits is marked, until an engineer gives one what it needs" {
  play(() => {
    Cast { eve, cy, side, drill, .. } = with_features()
    expect needing_an_engineer(eve) == ["Drill", "No deck yet"]
    late = proposal(eve, moves_to(side, [drill]))
    _ = cy.send(new_needs(cy, drill, Features { sky_view: true, ground_access: true }))
    expect eve.send(late) fails e and e.code == "changed_elsewhere"
    expect place(eve, side, [drill]) fails e and e.message.contains("Drill needs Sky view")
    expect needing_an_engineer(eve) == ["Drill", "No deck yet", "No deck suits it"]
    expect cy.open_tab("/instruments/{drill}").texts(css(".empty"))
      == ["No deck has all that it needs."]

    _ = eve.send(change_features(eve, side, Features { ..ground_and_shade, sky_view: true }))
    expect needing_an_engineer(eve) == ["Drill", "No deck yet"]
    place(eve, side, [drill])
    expect loads(eve) == ["Camera Mirror", "Drill"]
  })
}

test "Suggest sends an instrument to the deck that suits it" {
  play(() => {
    Cast { eve, .. } = with_features()
    tab = eve.open_tab("/planner")
    for button in ["Suggest", "Regroup every deck", "Propose", "Send to customers"] {
      tab.click(button)
    }

    expect loads(eve) == ["Camera Mirror", "Drill"] and accepted(eve) == "Camera Mirror"
  })
}

test "while there are no decks, no instrument is marked" {
  play(() => {
    _ = entered(invited("ann"), "Camera", needs: sky)
    expect needing_an_engineer(engineer()) == ["Camera", "No deck yet"]
  })
}

test "an instrument that only an unsuitable deck could carry isn't told that it needs one to itself" {
  play(() => {
    Cast { cy, drill, .. } = with_features()
    _ = cy.send(new_figures(cy, drill, modest(20.1)))
    expect cy.open_tab("/instruments/{drill}").texts(css(".empty"))
      == ["It's too heavy for every deck that suits it, even by itself."]
  })
}

test "the Neighbors tab, Pairs and the forecast all follow needs and lists" {
  play(() => {
    Cast { ann, bo, camera, mirror, drill, .. } = with_features()
    tab = ann.open_tab("/instruments/{camera}/edit")
    expect tab.has_text(css(".forecast"), "It could share with 2 of 2.")
    tab.click("Sky view")
    expect tab.has_text(css(".forecast"), "It could share with 1 of 2. Mirror.")
    tab.click("Save")
    expect tab.texts(css(".ruled-out .reasons li")) == ["No deck has all that they need."]

    _ = bo.send(new_list(bo, mirror, [drill]))
    tab.click("Pairs")
    expect tab.name_of(css("tbody tr:nth-child(1) .square:has(.needs)"))
      == "Camera and Drill: No deck has all that they need."
    expect tab.name_of(css("tbody tr:nth-child(3) .square:has(.listed)"))
      == "Drill and Mirror: Mirror must be kept apart from Drill."
    expect ["possible", "needs", "listed", "mass"].map(mark => tab.count(css("tbody .{mark}")))
      == [2, 2, 2, 0]
  })
}

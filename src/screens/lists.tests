import calls { Edit }
import test_tabs { BrowserTab, css }
import server/scenarios { checkpoint, kill, start, wait }
import /share/features { sky }
import /share/figures { modest }
import /share/lander { Details }
import /src/answers { accepted, concern }
import /src/cast { Cast, with_features }
import /src/history
import /src/instruments { entered, fill_in_drill, new_list, shown, withdrawal }
import /src/main { play }
import /src/overview
import /src/proposals { loads, place }
import ./planner { choose }

with scenarios, test_tabs

pub fn add_to_list(tab: BrowserTab, name: Str) {
  tab.type("Keep apart from", name)
  tab.click(css("[role=option]", text: name))
}

test "listing an instrument on no deck clears nothing, is shown to all, and outlasts a restart" {
  play(() => {
    Cast { eve, ann, cy, camera, drill, .. } = with_features()
    wait(1m)
    since = checkpoint()
    tab = ann.open_tab("/instruments/{camera}/edit")
    tab.click("Sky view")
    tab.type("Keep apart from", "r")
    expect tab.texts(css("[role=option]")) == ["Mirror", "Drill"]
    add_to_list(tab, "Drill")
    tab.click("Save")
    wait(1m)
    expect accepted(eve) == "Camera Mirror" and since.outgoing_calls("MAIL").is_empty()
    for person in [eve, cy] {
      expect person.send(new_list(person, camera, [])) fails e and e.kind is :forbidden
    }

    was = (cy.send(Server.overview.get()), cy.send(Server.history.recent(none, none)))
    kill()
    start([])
    expect (cy.send(Server.overview.get()), cy.send(Server.history.recent(none, none))) == was
    expect shown(cy, camera).needs == sky and shown(cy, camera).apart_from == [drill]

    terms: List<Text> = ["Needs Sky view", "Keep apart from Drill"]
    expect eve.open_tab("/planner").texts(css(".decks .payload .term")) == terms
    seen = cy.open_tab("/instruments/{camera}?tab=history")
    expect seen.texts(css(".term")) == terms
    expect seen.texts(css(".history p"))[..2] == [
      "Ann changed what Camera is kept apart from: added Drill.",
      "Ann changed what Camera needs: added Sky view.",
    ]
    expect seen.count(css(".history .warning")) == 0
  })
}

test "listing a neighbor is saved after a warning, and it's the one who asked that leaves" {
  play(() => {
    Cast { eve, ann, bo, camera, mirror, .. } = with_features()
    bo.send(concern(bo, mirror, "Too dusty."))
    wait(1m)
    since = checkpoint()
    tab = ann.open_tab("/instruments/{camera}/edit")
    add_to_list(tab, "Mirror")
    expect tab.is_visible("Saving takes it off Top, and clears every acceptance there.")
    expect tab.is_visible("Camera must be kept apart from Mirror.")
    tab.click("Save")
    wait(1m)
    expect loads(eve) == ["Mirror", ""] and shown(eve, mirror).has_earlier_concern
    expect since.outgoing_calls("MAIL").size == 1
    expect since.outgoing_calls("MAIL bo@example.com").size == 1
  })
}

test "the planner has a reason for each side that asked, under the names that they have now" {
  play(() => {
    Cast { eve, ann, bo, top, camera, mirror, .. } = with_features()
    _ = ann.send(new_list(ann, camera, [mirror]))
    was = shown(bo, mirror).details()
    _ = bo.send(Server.instruments.update(mirror, Edit.of(was, Details { ..was, name: "Prism" })))
    (anns, bos) = ("Camera must be kept apart from Prism.", "Prism must be kept apart from Camera.")
    tab = eve.open_tab("/planner")
    choose(tab, "Camera", "Top Doesn't fit")
    expect tab.texts(css(".broken .reasons li")) == [anns] and tab.is_disabled("Propose")

    _ = bo.send(new_list(bo, mirror, [camera]))
    tab.reload()
    expect tab.texts(css(".broken .reasons li")) == [anns, bos]

    form = ann.open_tab("/instruments/{camera}/edit")
    form.click(css(".chip-remove"))
    form.click("Save")
    form.click("History")
    expect form.texts(css(".history p"))[0]
      == "Ann changed what Camera is kept apart from: removed Prism."
    tab.reload()
    expect tab.texts(css(".broken .reasons li")) == [bos]
    expect place(eve, top, [camera]) fails e and e.message == "That doesn't work on Top. {bos}"
  })
}

test "a form that names a withdrawn instrument is saved without it, at the first press" {
  play(() => {
    Cast { ann, cy, camera, drill, .. } = with_features()
    _ = ann.send(new_list(ann, camera, [drill]))
    tab = ann.open_tab("/instruments/{camera}/edit")
    (has_begun, hears_of_it) = (each(false, true), each(false, true))
    if has_begun { tab.type("What it does (optional)", "It") }
    if not hears_of_it { tab.set_network(:offline) }
    cy.send(withdrawal(cy, drill))
    _ = entered(cy, "Drill", modest())
    expect shown(ann, camera).apart_from.is_empty()
    if hears_of_it { wait(15s) }
    expect tab.count(css(".chip")) == if hears_of_it { 0 } else { 1 }

    tab.type("What it does (optional)", "It looks up.")
    tab.click("Save")
    tab.set_network(:ok)
    wait(15s)
    expect tab.address() == "/instruments/{camera}"
    expect shown(ann, camera).description == "It looks up."
    expect shown(ann, camera).apart_from.is_empty() and accepted(ann) == "Camera Mirror"
    expect tab.texts(css(".possible a")) == ["Mirror", "Drill"]
  })
}

test "an open form takes in a list that its customer has changed in another tab" {
  play(() => {
    Cast { ann, camera, drill, .. } = with_features()
    tab = ann.open_tab("/instruments/{camera}/edit")
    _ = ann.send(new_list(ann, camera, [drill]))
    wait(15s)
    expect tab.count(css(".chip")) == 1
    tab.type("What it does (optional)", "It looks up.")
    tab.click("Save")
    expect tab.texts(css(".term")) == ["Keep apart from Drill"]
  })
}

test "a new instrument can have needs, and list its customer's own" {
  play(() => {
    Cast { cy, .. } = with_features()
    tab = cy.open_tab("/instruments/new")
    fill_in_drill(tab)
    tab.type("Name", "Scoop")
    tab.click("Shade")
    tab.type("Heat it gives off", "1")
    for name in ["Drill", "Camera"] { add_to_list(tab, name) }
    expect tab.has_text(css(".forecast"), "It could share with 1 of 3. Mirror.")
    tab.click("Add instrument")
    expect tab.texts(css(".term")) == ["Needs Shade", "Keep apart from Camera and Drill"]
  })
}

import test_tabs { BrowserTab, css }
import server/scenarios { TestClient, becomes_true, wait }
import /share/figures { sample }
import /share/names { Name }
import /share/suggest { Scope }
import /src/answers { acceptance, accepted }
import /src/cast { top_agreed }
import /src/decks { added_deck }
import /src/instruments { entered, withdrawal }
import /src/main { play }
import /src/overview
import /src/people { engineer, invited }
import /src/proposals { loads, place }
import ./mission { planned }

with scenarios, test_tabs

pub fn choose(tab: BrowserTab, instrument: Str, choice: Str) {
  tab.click("Choose a deck for {instrument}")
  tab.click(choice)
}

test "a plan that doesn't work says why, and can't be proposed" {
  play(() => {
    tab = planned().imani.open_tab("/planner")
    tab.drag(css(".pool li:last-child .output"), css(".decks .column:first-child li:first-child"))
    expect tab.texts(css(".reasons li")) == [
      "The deck would carry 51.5 MU, and its limit is 40.",
      "Dust counter would get 84 HU of heat, and tolerates 45.",
      "Radio beacon would get 75 HU of heat, and tolerates 50.",
      "Dust counter would get 46 NU of noise, and tolerates 40.",
    ]
    expect tab.texts(css(".over small")) == ["11.5 over", "39 over", "6 over", "25 over"]
    expect tab.is_disabled("Propose")
    tab.click("Discard")
    expect tab.count(css(".reasons li")) == 0
  })
}

test "a plan is the engineer's own until it's proposed, and says what it will clear" {
  play(() => {
    crew = planned()
    tab = crew.imani.open_tab("/planner")
    choose(tab, "Ice oven", "Shadow deck Doesn't fit")
    choose(tab, "Ice oven", "Sunward deck Fits")
    choose(tab, "Dust counter", "Take it off its deck")
    tab.click("Lander")
    tab.click("Planner")
    expect tab.is_visible(
      "2 moves. This changes Top deck and Sunward deck, and clears 1 acceptance."
    )
    expect loads(crew.tycho)[1] == ""

    tab.click("Propose")
    tab.set_network(:lost_reply(1))
    tab.click("Send to customers")
    wait(45s)
    expect loads(crew.tycho)[..2] == ["Regolith drill Radio beacon", "Ice oven"]
    expect accepted(crew.tycho) == "Magnetometer Seismometer Spectrometer"
    expect tab.is_disabled("Discard")
  })
}

test "a plan follows what customers do meanwhile" {
  play(() => {
    crew = planned()
    tab = crew.imani.open_tab("/planner")
    choose(tab, "Ice oven", "Sunward deck Fits")
    choose(tab, "Retroreflector", "Top deck Fits")
    crew.kestrel.send(withdrawal(crew.kestrel, crew.id("Ice oven")))
    expect becomes_true(
      15s,
      () => tab.is_visible("1 move. This changes Top deck, and clears 1 acceptance."),
    )

    tab.click("Propose")
    crew.tycho.send(acceptance(crew.tycho, crew.id("Dust counter")))
    wait(15s)
    tab.click("Send to customers")
    expect tab.has_text(css("body"), "These decks have changed since you looked.")
    expect tab.is_visible("1 move. This changes Top deck, and clears 2 acceptances.")
  })
}

test "an engineer adds a deck, changes its limit and removes it" {
  play(() => {
    tab = engineer().open_tab("/planner")
    tab.click("Add a deck")
    tab.type("Name", "Belly")
    tab.type("Mass limit", "15")
    tab.click("Add deck")
    tab.click("Edit Belly")
    tab.type("Mass limit", "17.5")
    tab.click("Save")
    expect tab.is_visible("0 of 17.5 MU")
    tab.click("Edit Belly")
    tab.click("Remove deck")
    expect tab.is_visible("Begin by adding the lander's decks, each with its mass limit.")
  })
}

test "a suggestion spares the agreed deck, says who is left out, and can be proposed" {
  play(() => {
    crew = planned()
    tab = crew.imani.open_tab("/planner")
    tab.click("Suggest")
    tab.click("Fill the gaps on decks that aren't agreed")
    expect tab.is_visible("The best such plan leaves 1 instrument with no deck.")
    expect tab.texts(css(".pool .named a")) == ["Ice oven"]
    tab.click("Propose")
    tab.click("Send to customers")
    expect loads(crew.tycho) == [
      "Regolith drill Dust counter Radio beacon",
      "Infrared camera Retroreflector",
      "Magnetometer Seismometer Spectrometer",
    ]
  })
}

test "regrouping every deck leaves an agreed one alone if an empty one will do" {
  play(() => {
    tab = top_agreed().eve.open_tab("/planner")
    tab.click("Suggest")
    tab.click("Regroup every deck")
    expect tab.is_visible("1 move. This changes Side, and clears no acceptances.")
  })
}

test "a move that another engineer has made doesn't come back when they undo it" {
  play(() => {
    (crew, flo) = (planned(), engineer("flo"))
    tab = crew.imani.open_tab("/planner")
    choose(tab, "Ice oven", "Sunward deck Fits")
    for to in [some(crew.id("Sunward deck")), none] {
      place(flo, to, [crew.id("Ice oven")])
      wait(15s)
      expect tab.is_disabled("Discard")
    }
  })
}

test "going back to the planner as it was before an instrument came keeps that one's move" {
  play(() => {
    crew = planned()
    tab = crew.imani.open_tab("/planner")
    tab.click("Lander")
    _ = entered(crew.andes, "Mast")
    tab.click("Planner")
    choose(tab, "Mast", "Sunward deck Fits")
    for _ in 0..2 { tab.back() }
    wait(15s)
    expect tab.texts(css(".moved .named a")) == ["Mast"]
  })
}

test "a plan outlasts a reload" {
  play(() => {
    tab = planned().imani.open_tab("/planner")
    choose(tab, "Ice oven", "Sunward deck Fits")
    tab.reload()
    expect tab.texts(css(".moved .named a")) == ["Ice oven"]
  })
}

// Moving one crate would make room for the rover, but the search runs out before it gets to them.
test "a suggestion that may move more than it has to says so, though it places everything" {
  play(() => {
    (eve, ann) = (engineer(), invited("ann"))
    crates = ["A", "B"].map(name => entered(ann, "Crate {name}", sample(mass: 6)))
    place(eve, added_deck(eve, "Top", 18), crates)
    for deck in ["Side", "Belly"] {
      probes = List.filled_by(12, i => entered(ann, "{deck} probe {i}", sample(mass: 1)))
      place(eve, added_deck(eve, deck, 18), probes)
    }

    _ = entered(ann, "Rover", sample(mass: 12))
    tab = eve.open_tab("/planner")
    tab.click("Suggest")
    tab.click("Regroup every deck")
    expect tab.is_visible(
      "Every instrument has a deck in this plan. There were too many plans to try them all, so one may exist that moves fewer, or clears fewer acceptances."
    )
  })
}

test "a card with no deck shows what its instrument tolerates" {
  play(() => {
    tab = planned().imani.open_tab("/planner")
    expect tab.texts(css(".tolerances .quantity"))
      == ["8 HU", "30 NU", "100 HU", "100 NU", "70 HU", "50 NU"].map(it => "Tolerates {it}")
  })
}

test "a rover gets the only deck that can carry it, and eight probes get the others" {
  play(() => {
    (eve, ann) = (engineer(), invited("ann"))
    _ = added_deck(eve, "Top", 100)
    for name in ["Fore", "Aft", "Belly"] { _ = added_deck(eve, name, 40) }
    _ = entered(ann, "Rover", sample(mass: 95))
    for i in 0..8 { _ = entered(ann, "Probe {i}", sample(mass: 10)) }
    tab = eve.open_tab("/planner")
    ask_for(tab, each(Scope.all))
    expect tab.is_visible("Every instrument has a deck in this plan.")
    tab.click("Propose")
    tab.click("Send to customers")
    expect loads(eve)[0] == "Rover" and eve.send(Server.overview.get()).unplaced().is_empty()
  })
}

pub fn ask_for(tab: BrowserTab, scope: Scope) {
  tab.click("Suggest")
  tab.click(scope.label)
}

// The camera and the mirror have a deck each. The lens and the prism can't stand their heat, or the
// drill's.
fn with_optics(optics: [Name]) -> (TestClient, Text, Text) {
  (eve, ann) = (engineer(), invited("ann"))
  (top, belly) = (added_deck(eve, "Top", 20), added_deck(eve, "Belly", 20))
  place(eve, top, [entered(ann, "Camera", sample(10, 10, 50))])
  place(eve, belly, [entered(ann, "Mirror", sample(10, 10, 50))])
  drill = entered(ann, "Drill", sample(5, 10, 50))
  for name in optics { _ = entered(ann, name, sample(8, 0, 5)) }
  (eve, top, drill)
}

test "a regrouping takes back a deck that was only planned, if that places more" {
  play(() => {
    eve = with_optics(["Lens", "Prism"]).0
    tab = eve.open_tab("/planner")
    ask_for(tab, :gaps)
    expect tab.texts(css(".pool .named a")) == ["Lens", "Prism"]
    ask_for(tab, each(Scope.open_decks, Scope.all_decks))
    expect tab.is_visible("The best such plan leaves 1 instrument with no deck.")
    if each(false, true) { tab.reload() }
    expect tab.texts(css(".pool .named a")) == ["Drill"]
    expect tab.is_visible("3 moves. This changes Top and Belly, and clears no acceptances.")
    tab.click("Propose")
    tab.click("Send to customers")
    expect loads(eve).sorted() == ["Camera Mirror", "Lens Prism"]
  })
}

test "it doesn't take back a deck that has been proposed" {
  play(() => {
    (eve, top, drill) = with_optics(["Lens", "Prism"])
    place(eve, top, [drill])
    tab = eve.open_tab("/planner")
    ask_for(tab, :all_decks)
    expect tab.is_visible("The best such plan leaves 2 instruments with no deck.")
    expect tab.is_disabled("Discard")
  })
}

test "nor one that was only planned, if that would place no more" {
  play(() => {
    tab = with_optics(["Lens"]).0.open_tab("/planner")
    choose(tab, "Drill", "Belly Fits")
    ask_for(tab, each(Scope.all))
    expect tab.is_visible("The best such plan leaves 1 instrument with no deck.")
    expect tab.is_visible("1 move. This changes Belly, and clears no acceptances.")
    expect tab.texts(css(".moved .named a")) == ["Drill"]
  })
}

test "of two plans that place as many, the one that takes back fewer planned decks is suggested" {
  play(() => {
    (eve, ann) = (engineer(), invited("Ann"))
    _ = added_deck(eve, "Top", 20)
    _ = entered(ann, "Crate", sample(12))
    _ = entered(ann, "Drill", sample(8))
    for i in 0..3 { _ = entered(ann, "Probe {i}", sample(6)) }
    tab = eve.open_tab("/planner")
    for name in ["Crate", "Drill"] { choose(tab, name, "Top Fits") }
    ask_for(tab, :all_decks)
    expect tab.texts(css(".decks .named a")) == ["Drill", "Probe 0", "Probe 1"]
    expect tab.is_visible("3 moves. This changes Top, and clears no acceptances.")
    expect tab.is_visible("The best such plan leaves 2 instruments with no deck.")
  })
}

test "a suggestion that puts an instrument back leaves no move, and its deck agreed" {
  play(() => {
    (eve, ann) = (engineer(), invited("Ann"))
    camera = entered(ann, "Camera", sample(5))
    place(eve, added_deck(eve, "Top", 20), [camera])
    ann.send(acceptance(ann, camera))
    tab = eve.open_tab("/planner")
    choose(tab, "Camera", "Take it off its deck")
    expect tab.is_visible("1 move. This changes Top, and clears 1 acceptance.")
    ask_for(tab, :gaps)
    expect tab.count(css(".moved")) == 0 and tab.is_disabled("Propose")
    expect tab.is_visible("Agreed") and tab.is_visible("Every instrument has a deck in this plan.")
  })
}

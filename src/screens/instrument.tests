import test_tabs { css }
import server/scenarios
import /share/figures { sample }
import /src/answers { accepted }
import /src/cast { Cast, top_proposed }
import /src/decks { added_deck }
import /src/history
import /src/instruments { entered, new_figures }
import /src/main { play }
import /src/messages
import /src/overview
import /src/people { engineer, invited }
import /src/proposals { moves_to, proposal }
import ./mission { planned }

with scenarios, test_tabs

test "an instrument shows whom it could share with, and what rules out the rest" {
  play(() => {
    crew = planned()
    tab = crew.kestrel.open_tab("/instruments/{crew.id("Ice oven")}")
    expect tab.texts(css(".stats dd")) == ["23 MU", "42 HU", "70 HU", "8 NU", "50 NU"]
    expect tab.is_visible("Could share with 3 of 8")
    expect tab.texts(css(".possible a")) == ["Dust counter", "Radio beacon", "Retroreflector"]
    expect tab.texts(css(".ruled-out a"))
      == ["Regolith drill", "Magnetometer", "Seismometer", "Spectrometer", "Infrared camera"]
    expect tab.texts(css(".ruled-out .reasons li")) == [
      "Together they're 41 MU, and no deck takes over 40.",
      "Magnetometer would get 42 HU of heat, and tolerates 25.",
      "Magnetometer would get 8 NU of noise, and tolerates 6.",
      "Seismometer would get 42 HU of heat, and tolerates 12.",
      "Spectrometer would get 42 HU of heat, and tolerates 20.",
      "Infrared camera would get 42 HU of heat, and tolerates 8.",
    ]
  })
}

test "a deck is ruled out by the sum, though the instrument could pair with each one on it" {
  play(() => {
    crew = planned()
    tab = crew.andes.open_tab("/instruments/{crew.id("Infrared camera")}")
    expect tab.texts(css(".possible a"))
      == ["Dust counter", "Magnetometer", "Seismometer", "Spectrometer", "Retroreflector"]
    expect tab.texts(css(".deck-choice .badge")) == ["Wouldn't fit", "Would fit", "Wouldn't fit"]
    expect tab.texts(css(".deck-choice:last-child .reasons li")) == [
      "Infrared camera would get 11 HU of heat, and tolerates 8.",
      "Magnetometer would get 8 NU of noise, and tolerates 6.",
    ]
  })
}

test "its own deck comes first, and it isn't counted there twice" {
  play(() => {
    crew = planned()
    tab = crew.tycho.open_tab("/instruments/{crew.id("Seismometer")}")
    expect tab.texts(css(".deck-choice a")) == ["Shadow deck", "Top deck", "Sunward deck"]
    expect tab.texts(css(".reading")) == ["7 of 12 HU", "4.5 of 10 NU", "0 of 12 HU", "0 of 10 NU"]
  })
}

test "until there's a deck, mass rules nothing out" {
  play(() => {
    ann = invited("ann")
    tab = ann.open_tab("/instruments/{entered(ann, "Drill", sample(mass: 1_000_000))}")
    expect tab.is_visible("No other instrument has been entered yet.")
    _ = entered(ann, "Crane", sample(mass: 1_000_000))
    tab.reload()
    expect tab.texts(css(".possible a")) == ["Crane"]
  })
}

test "the form says what new figures would do, and saving them does that" {
  play(() => {
    crew = planned()
    tab = crew.kestrel.open_tab("/instruments/{crew.id("Spectrometer")}")
    tab.click("Edit")
    expect tab.has_text(css(".forecast"), "It could share with 5 of 8.")
    expect tab.has_text(css(".forecast"), "the acceptances on Shadow deck stand.")
    tab.type("Noise it gives off", "5")
    expect tab.is_visible("It still fits on Shadow deck. Saving clears every acceptance there.")
    tab.type("Noise it gives off", "6.1")
    expect tab.has_text(css(".forecast"), "It could share with 4 of 8.")
    expect tab.is_visible("Saving takes it off Shadow deck, and clears every acceptance there.")
    expect tab.is_visible("Magnetometer would get 7.1 NU of noise, and tolerates 6.")

    tab.click("Save")
    expect tab.is_visible("No deck yet") and accepted(crew.imani) == "Radio beacon"
    tab.click("History")
    expect tab.is_visible(
      "Spectrometer came off Shadow deck, since its new figures don't fit there."
    )
    expect tab.is_visible("Cleared 3 acceptances")
  })
}

test "its customer withdraws an instrument, and a neighbor is offered nothing" {
  play(() => {
    crew = planned()
    address = "/instruments/{crew.id("Spectrometer")}"
    (owner, neighbor) = (crew.kestrel.open_tab(address), crew.tycho.open_tab(address))
    expect neighbor.count(css("main header :is(a, button), .answer")) == 0
    owner.click("Withdraw")
    owner.click("Withdraw it")
    expect owner.address() == "/"
    neighbor.reload()
    expect neighbor.is_visible("There's no such instrument. It may have been withdrawn.")
  })
}

test "a customer and an engineer write to each other, and a neighbor has no such tab" {
  play(() => {
    crew = planned()
    address = "/instruments/{crew.id("Ice oven")}?tab=messages"
    (owner, engineer) = (crew.kestrel.open_tab(address), crew.imani.open_tab(address))
    for (tab, text) in [(owner, "Is there room?"), (engineer, "On the sunward deck.")] {
      tab.type("Message", text)
      tab.click("Send")
    }

    expect engineer.texts(css(".message b")) == ["Kestrel", "Imani"]
    expect scenarios.becomes_true(
      15s,
      () => owner.texts(css(".message p")) == ["Is there room?", "On the sunward deck."],
    )
    expect crew.tycho.open_tab(address).texts(css("[role=tab]")) == ["Neighbors", "History"]
  })
}

test "a neighbor who follows a link to the messages is shown the Neighbors tab" {
  play(() => {
    Cast { ann, bo, mirror, .. } = top_proposed()
    bo.send(Server.messages.send(mirror, "It rattles."))
    tab = ann.open_tab("/instruments/{mirror}?tab=messages")
    expect tab.texts(css("[role=tab][aria-selected=true]")) == ["Neighbors"]
    expect tab.texts(css("[role=tabpanel] .possible a")) == ["Camera", "Drill"]
    expect not tab.screen().contains("rattles")
  })
}

test "whoever opens whichever tab's address, one tab is chosen and its panel has something in it" {
  play(() => {
    Cast { eve, ann, bo, mirror, .. } = top_proposed()
    for (person, may_discuss) in [(eve, true), (bo, true), (ann, false)] {
      for asked in ["Neighbors", "Messages", "History"] {
        tab = person.open_tab("/instruments/{mirror}?tab={asked.lower_ascii()}")
        chosen = if may_discuss or asked != "Messages" { asked } else { "Neighbors" }
        expect tab.texts(css("[role=tab][aria-selected=true]")) == [chosen]
        expect not tab.texts(css("[role=tabpanel]"))[0].is_blank()
        tab.close()
      }
    }
  })
}

test "the table of instruments gives each one's deck and status" {
  play(() => {
    tab = planned().andes.open_tab("/instruments")
    expect tab.texts(css("td:first-child"))[..4]
      == ["Dust counter", "Ice oven", "Infrared camera", "Magnetometer"]
    expect tab.texts(css("td:nth-child(8)"))[..4] == ["Top deck", "", "", "Shadow deck"]
    expect tab.texts(css("td .badge"))[..4]
      == ["Not answered", "No deck yet", "No deck yet", "Accepted"]
  })
}

test "an instrument that no deck can carry isn't told that it needs one to itself" {
  play(() => {
    crew = planned()
    tab = crew.kestrel.open_tab("/instruments/{entered(crew.kestrel, "Crane", sample(mass: 40.1))}")
    expect tab.texts(css(".empty")) == ["It's too heavy for every deck, even by itself."]
  })
}

test "the advice to an instrument with no companion is what the server would make of it" {
  play(() => {
    (eve, ann) = (engineer(), invited("ann"))
    decks = [added_deck(eve, "Top", 10), added_deck(eve, "Side", 20), added_deck(eve, "Belly", 5)]
    has_others = each(false, true)
    if has_others { _ = entered(ann, "Oven", sample(heat: 101)) }
    crane = entered(ann, "Crane", sample(mass: each(5, 10.1, 20, 20.1)))
    said = ann.open_tab("/instruments/{crane}").texts(css(".empty"))

    can_fly =
      decks.any(deck => eve.post_call(proposal(eve, moves_to(deck, [crane]))).status() == 200)
    expect said.has("It would need a deck to itself.") == (can_fly and has_others)
    expect said.has("It's too heavy for every deck, even by itself.") != can_fly
  })
}

test "withdrawing doesn't promise to delete figures that the history keeps" {
  play(() => {
    crew = planned()
    tab = crew.kestrel.open_tab("/instruments/{crew.id("Ice oven")}")
    tab.click("Withdraw")
    expect tab.is_visible(
      "Its messages will be deleted. Its history stays, with any figures that were changed."
    )
  })
}

test "a withdrawal deletes just what its question says that it will" {
  play(() => {
    (eve, ann) = (engineer(), invited("ann"))
    drill = entered(ann, "Drill")
    _ = ann.send(new_figures(ann, drill, sample(heat: 7654.3)))
    ann.send(Server.messages.send(drill, "It rattles."))
    tab = ann.open_tab("/instruments/{drill}")
    tab.click("Withdraw")
    promise = tab.texts(css("dialog p")).join(" ").cut_text("will be deleted").0
    tab.click("Withdraw it")

    replies = [
      eve.post_call(Server.overview.get()),
      eve.post_call(Server.history.recent(none, none)),
      eve.post_call(Server.messages.latest()),
      eve.post_call(Server.messages.thread(drill)),
    ]
    for (thing, sign) in [("figures", "7654.3"), ("messages", "rattles"), ("history", "entered")] {
      expect promise.contains(thing) != replies.any(reply => reply.contains(sign))
    }
  })
}

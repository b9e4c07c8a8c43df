import test_tabs { css }
import server/scenarios { becomes_true, wait }
import /share/figures { sample }
import /src/instruments { new_figures }
import /src/main { play }
import /src/messages
import ./mission { planned }

with scenarios, test_tabs

test "a deck shows its load, and what each instrument gets from the others" {
  play(() => {
    crew = planned()
    tab = crew.imani.open_tab("/decks/{crew.id("Top deck")}")
    expect tab.texts(css(".mass .reading, .mass small")) == ["28.5 of 40 MU", "11.5 spare"]
    expect tab.texts(css("td .named a")) == ["Regolith drill", "Dust counter", "Radio beacon"]
    expect tab.texts(css("td .named small"))
      == ["Kestrel · 18 MU", "Tycho · 4.5 MU", "Andes · 6 MU"]
    expect tab.texts(css(".output > span")) == ["30 HU", "22 NU", "3 HU", "2 NU", "12 HU", "16 NU"]
    expect tab.texts(css(".heat .reading")) == ["15 of 60 HU", "42 of 45 HU", "33 of 50 HU"]
    expect tab.texts(css(".noise .reading")) == ["18 of 80 NU", "38 of 40 NU", "24 of 60 NU"]
    expect tab.texts(css("main .badge"))
      == ["1 of 3 accepted", "Not answered", "Not answered", "Accepted"]
    expect (tab.attribute(css(`[data-tip="Regolith drill: 18 MU"]`), "style") else "").contains(
      "45"
    )
    expect tab.count(css(".heat .meter-track span")) == 6
    from_beacon = css(`tbody tr:first-child [data-tip="Radio beacon: 12 HU"]`)
    expect tab.attribute(from_beacon, "style") == "width: 20%;"
    expect tab.count(css(".answer")) == 0

    tab.visit("/decks/{crew.id("Sunward deck")}")
    expect tab.is_visible("Empty") and tab.is_visible("0 of 30 MU")
    tab.visit("/decks/gone")
    expect tab.is_visible("There's no such deck. It may have been removed.")
  })
}

test "one customer accepts, and another does after raising a concern" {
  play(() => {
    crew = planned()
    address = "/decks/{crew.id("Top deck")}"
    (kestrel, tycho) = (crew.kestrel.open_tab(address), crew.tycho.open_tab(address))
    expect kestrel.has_text(css(".answer"), "It shares with Dust counter and Radio beacon.")
    kestrel.set_network(:lost_reply(1))
    kestrel.click("Accept for Regolith drill")

    tycho.click("Raise a concern for Dust counter")
    tycho.type("What worries you?", "Only 2 NU to spare.")
    tycho.click("Send to the engineers")
    wait(45s)
    expect kestrel.texts(css("td .badge")) == ["Accepted", "Has a concern", "Accepted"]
    expect crew.imani.send(Server.messages.latest())[0].message.text == "Only 2 NU to spare."

    tycho.click("Accept for Dust counter")
    expect becomes_true(15s, () => kestrel.is_visible("Agreed"))
  })
}

test "if a neighbor's figures change on an open screen, it says why and Accept is stopped once" {
  play(() => {
    crew = planned()
    tab = crew.tycho.open_tab("/decks/{crew.id("Top deck")}")
    _ = crew.kestrel.send(
      new_figures(crew.kestrel, crew.id("Regolith drill"), sample(19, 32, 61, 23, 81))
    )
    expect becomes_true(15s, () => tab.is_visible("44 of 45 HU"))
    expect tab.texts(css(".history p"))[0]
      == "Kestrel changed Regolith drill: mass 18 → 19, heat 30 → 32, heat tolerance 60 → 61, noise 22 → 23, noise tolerance 80 → 81."
    expect tab.is_visible("Cleared 1 acceptance")

    tab.click("Accept for Dust counter")
    expect tab.has_text(css("body"), "has changed since") and tab.is_visible("0 of 3 accepted")
    tab.click("Accept for Dust counter")
    expect tab.is_visible("1 of 3 accepted")
  })
}

import test_tabs { css }
import server/scenarios
import /src/answers { concern }
import /src/main { play }
import /src/overview
import /src/people { invited }
import ./mission { crowded, planned }

with scenarios, test_tabs

test "a customer sees their own instruments, and is led to the one that needs an answer" {
  play(() => {
    tab = planned().kestrel.open_tab("/")
    expect tab.is_visible("6 of 9 instruments placed · 1 of 2 groups agreed")
    expect tab.texts(css(".deck-cards .spread .badge")) == ["1 of 3 accepted", "Empty", "Agreed"]
    expect tab.texts(css("aside .named a")) == ["Regolith drill", "Spectrometer", "Ice oven"]
    expect tab.texts(css(".callout p"))
      == ["Regolith drill is proposed for Top deck, and needs your answer."]

    tab.click("Review for Regolith drill")
    tab.click("Accept for Regolith drill")
    tab.click("Lander")
    expect tab.count(css(".callout")) == 0
  })
}

test "an engineer sees concerns first, and then the instruments with no deck" {
  play(() => {
    crew = planned()
    crew.tycho.send(concern(crew.tycho, crew.id("Dust counter"), "Too tight."))
    tab = crew.imani.open_tab("/")
    expect tab.texts(css("aside .list:not(.inbox) a"))
      == ["Dust counter", "Infrared camera", "Retroreflector", "Ice oven"]
    expect tab.texts(css(".inbox p")) == ["Tycho: Too tight."]
    expect tab.has_text(css(".inbox"), "No reply yet")
    expect tab.texts(css(".crate.concerned")) == ["Dust counter"]
  })
}

test "the drawing is to scale" {
  play(() => {
    tab = planned().andes.open_tab("/")
    expect tab.texts(css(".plate"))
      == ["Top deck · 28.5 of 40 MU", "Sunward deck · 0 of 30 MU", "Shadow deck · 19.5 of 25 MU"]
    expect tab.attribute(css(".shelf:nth-of-type(3)"), "style") == "width: 62.5%;"
    expect tab.attribute("Spectrometer, 7.5 MU: Accepted", "style") == "width: 30%;"
    expect tab.attribute("Regolith drill, 18 MU: Not answered", "style") == "width: 45%;"
  })
}

test "the drawing has each placed instrument's whole name once, on its crate or on a flag above it" {
  play(() => {
    crew = crowded()
    tab = crew.andes.open_tab("/")
    placed = crew.andes.send(Server.overview.get()).instruments.filter(it => it.deck_id is not none)
    names = placed.map(it => Text(it.name)).sorted()
    for (width, on_crates) in [(1280, 6), (390, 1)] {
      tab.resize(width, 900)
      expect tab.texts(css(".crate span, .flag")).sorted() == names
      expect tab.texts(css(".crate span")).size == on_crates
    }

    // The magnetometer is the first 3 MU of a deck that starts 7.5 MU in, on a scale of 40.
    expect tab.attribute(css(".flags li", text: "Magnetometer"), "style") == "--inset: 22.5%;"
  })
}

test "a new lander says what to do" {
  play(() => {
    tab = invited("ann").open_tab("/")
    expect tab.is_visible("No deck has been set up yet.")
    expect tab.is_visible("Add one to see whom it could share a deck with.")
  })
}

test "the history goes back a page at a time" {
  play(() => {
    tab = planned().andes.open_tab("/")
    for _ in 0..2 { tab.click("Older") }
    expect tab.texts(css(".history p")) == [
      "Andes entered Radio beacon.",
      "Tycho entered Dust counter.",
      "Kestrel entered Regolith drill.",
    ]
    tab.click("Newest")
    expect tab.texts(css(".history p"))[0] == "Kestrel accepted Shadow deck for Spectrometer."
  })
}

test "the keyboard stays within the history after Older and Newest" {
  play(() => {
    tab = planned().andes.open_tab("/")
    for button in ["Older", "Older", "Newest"] {
      tab.press_in(button, "enter")
      expect tab.count(css(":has(> .history):focus-within")) == 1
    }

    tab.press_in("Older", "enter")
    expect tab.is_focused("Older")
  })
}

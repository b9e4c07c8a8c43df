import test_tabs { css }
import server/scenarios
import /share/figures { sample }
import /src/account { joined }
import /src/instruments { entered }
import /src/main { play }
import ./mission { planned }

with scenarios, test_tabs

test "an instrument shows whom it could share with, and what rules out the rest" {
  play(() => {
    crew = planned()
    tab = crew.kestrel.open_tab("/instruments/{crew.id("Ice oven")}")
    expect tab.texts(css(".stats dd")) == ["23 MU", "42 HU", "70 HU", "8 NU", "50 NU"]
    expect tab.is_visible("Could share with 3 of 8")
    expect tab.texts(css(".possible a")) == ["Dust counter", "Radio beacon", "Retroreflector"]
    expect tab.texts(css(".ruled-out a"))
      == ["Regolith drill", "Magnetometer", "Seismometer", "Spectrometer", "Infrared camera"]
    expect tab.texts(css(".ruled-out .reasons li")) == [
      "Together they're 41 MU, and no deck takes over 40.",
      "Magnetometer would get 42 HU of heat, and tolerates 25.",
      "Magnetometer would get 8 NU of noise, and tolerates 6.",
      "Seismometer would get 42 HU of heat, and tolerates 12.",
      "Spectrometer would get 42 HU of heat, and tolerates 20.",
      "Infrared camera would get 42 HU of heat, and tolerates 8.",
    ]
  })
}

test "a deck is ruled out by the sum, though the instrument could pair with each one on it" {
  play(() => {
    crew = planned()
    tab = crew.andes.open_tab("/instruments/{crew.id("Infrared camera")}")
    expect tab.texts(css(".possible a"))
      == ["Dust counter", "Magnetometer", "Seismometer", "Spectrometer", "Retroreflector"]
    expect tab.texts(css(".deck-choice .badge")) == ["Wouldn't fit", "Would fit", "Wouldn't fit"]
    expect tab.texts(css(".deck-choice:last-child .reasons li")) == [
      "Infrared camera would get 11 HU of heat, and tolerates 8.",
      "Magnetometer would get 8 NU of noise, and tolerates 6.",
    ]
  })
}

test "its own deck comes first, and it isn't counted there twice" {
  play(() => {
    crew = planned()
    tab = crew.tycho.open_tab("/instruments/{crew.id("Seismometer")}")
    expect tab.texts(css(".deck-choice a")) == ["Shadow deck", "Top deck", "Sunward deck"]
    expect tab.texts(css(".reading")) == ["7 of 12 HU", "4.5 of 10 NU", "0 of 12 HU", "0 of 10 NU"]
  })
}

test "until there's a deck, mass rules nothing out" {
  play(() => {
    ann = joined("ann")
    tab = ann.open_tab("/instruments/{entered(ann, "Drill", sample(mass: 1_000_000))}")
    expect tab.is_visible("No other instrument has been entered yet.")
    _ = entered(ann, "Crane", sample(mass: 1_000_000))
    tab.reload()
    expect tab.texts(css(".possible a")) == ["Crane"]
  })
}

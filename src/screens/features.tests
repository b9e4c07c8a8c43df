import test_tabs { css }
import server/scenarios
import /share/features { views }
import /src/answers { accepted }
import /src/cast { Cast, both_agreed }
import /src/decks { change_features }
import /src/main { play }
import /src/people { engineer, invited }

with scenarios, test_tabs

test "an engineer ticks a deck's features, and everyone sees them" {
  play(() => {
    tab = engineer().open_tab("/planner")
    tab.click("Add a deck")
    tab.type("Name", "Belly")
    tab.type("Mass limit", "20")
    for box in ["Shade", "Ground access"] { tab.click(box) }
    tab.click("Add deck")
    expect tab.texts(css(".column .features")) == ["Has Ground access and Shade"]
    tab.click("Edit Belly")
    for box in ["Shade", "Sky view", "Earth view"] { tab.click(box) }
    tab.click("Save")

    customer = invited("ann").open_tab("/")
    has = "Has Sky view, Earth view and Ground access"
    expect customer.texts(css(".deck-cards .features")) == [has]
    customer.click(css(".deck-cards h2 a"))
    expect customer.texts(css(".features")) == [has]
    expect customer.texts(css(".history p"))
      == ["Eve changed the features of Belly: added Sky view and Earth view; removed Shade."]
  })
}

test "new features clear nothing, and saving them again adds nothing to the history" {
  play(() => {
    Cast { eve, ann, top, .. } = both_agreed()
    for _ in 0..2 { _ = eve.send(change_features(eve, top, views)) }
    expect accepted(ann) == "Camera Mirror Drill"
    tab = ann.open_tab("/")
    expect tab.texts(css(".history p"))[..2] == [
      "Eve changed the features of Top: added Sky view and Earth view.",
      "Bo accepted Side for Drill.",
    ]
    expect tab.count(css(".history .warning")) == 0
  })
}

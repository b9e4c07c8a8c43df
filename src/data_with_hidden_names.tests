// Scenes on test/data_with_hidden_names/, which the build of commit 81a7b87 saved. It has names
// that no later build accepts, and the instruments are all Ann's.
import test_tabs { css }
import server/scenarios
import ./account { returned }
import ./main { SavedStore, play_on }
import ./overview
import ./proposals { loads, place }

with scenarios, test_tabs

const state_0: [u8] = embed "../test/data_with_hidden_names/state.0"
const state_1: [u8] = embed "../test/data_with_hidden_names/state.1"
const state_end: [u8] = embed "../test/data_with_hidden_names/state.end"
const store = SavedStore { state_0, state_1, state_end }

const instrument_names: List<Text> = ["Camera\t5", "Drill\n5", "Lens\r5", "\u{2800}"]
const deck_names: List<Text> = ["Top\t1", "Side\n2"]

test "an instrument's saved name stays through other edits, and can be replaced" {
  play_on(store, () => {
    (admin, ann) = (returned("admin"), returned("ann"))
    saved = ann.send(Server.overview.get())
    tab = ann.open_tab("/")
    for it in saved.instruments {
      tab.visit("/instruments/{it.id}/edit")
      tab.type("Mass", "6")
      tab.click("Save")
    }

    place(admin, saved.decks[0].id, saved.instruments.map(it => it.id))
    expect ann.send(Server.overview.get()).instruments.all(it => it.figures.mass == 6)
    expect loads(ann)[0] == instrument_names.join(" ")

    tab.visit("/instruments/{saved.instruments[0].id}/edit")
    tab.type("Name", "Camera 5")
    tab.click("Save")
    expect ann.send(Server.overview.get()).instruments[0].name == "Camera 5"
  })
}

test "so does a deck's" {
  play_on(store, () => {
    admin = returned("admin")
    tab = admin.open_tab("/planner")
    for at in 1..=2 {
      tab.click(css(".decks > :nth-child({at}) .heading button"))
      tab.type("Mass limit", "30")
      tab.click("Save")
    }

    decks = admin.send(Server.overview.get()).decks
    expect decks.map(it => Text(it.name)) == deck_names and decks.all(it => it.mass_limit == 30)
  })
}

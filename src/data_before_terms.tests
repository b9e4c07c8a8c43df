// A scene on test/data_before_terms/, which the build of commit c28d3d8 saved, before there were
// features, needs or lists.
import test_tabs { css }
import server/scenarios
import ../share/features { Features, sky }
import ../share/lander { Answer }
import ./account { returned }
import ./answers { concern }
import ./decks { change_features }
import ./instruments { new_list, new_needs }
import ./main { SavedStore, play_on }
import ./messages
import ./overview
import ./proposals { loads }
import ./sheets { cells }

const state_0: [u8] = embed "../test/data_before_terms/state.0"
const state_1: [u8] = embed "../test/data_before_terms/state.1"
const state_end: [u8] = embed "../test/data_before_terms/state.end"
const store = SavedStore { state_0, state_1, state_end }

test "a lander that was saved with no terms opens as it was, and can be given some"
    with scenarios, test_tabs {
  play_on(store, () => {
    (admin, ann) = (returned("admin"), returned("ann"))
    saved = admin.send(Server.overview.get())
    [camera, mirror, _] = saved.instruments else panic("there were three")
    expect saved.decks.all(it => it.features == Features {})
    expect saved.instruments.all(it => it.needs == Features {} and it.apart_from.is_empty())
    expect loads(admin) == ["Camera Mirror", ""]
    expect saved.instruments.map(it => it.answer) == [some(Answer.accepted), none, none]
    expect saved.instruments.map(it => it.has_earlier_concern) == [false, true, false]
    expect admin.send(Server.messages.thread(mirror.id)).map(it => "{it.author}: {it.text}")
      == ["bo: Too dusty.", "Admin: We will look."]

    tab = ann.open_tab("/")
    expect tab.texts(css(".history p")) == [
      "ann accepted Top for Camera.",
      "ann changed Camera: mass 5 → 6.",
      "bo raised a concern about Top for Mirror.",
      "Admin proposed Mirror for Top.",
      "Admin proposed Camera for Top.",
      "bo entered Rover.",
      "bo entered Mirror.",
      "ann entered Camera.",
    ]
    tab.visit("/instruments/{camera.id}?tab=history")
    expect tab.count(css(".history p")) == 4
    tab.click("Pairs")
    expect tab.count(css(".possible")) == 4
    expect tab.name_of(css("tbody tr:first-child td:last-child .square"))
      == "Camera and Rover: Together they're 41 MU, and no deck takes over 40."

    _ = admin.send(change_features(admin, saved.decks[0].id, sky))
    _ = ann.send(new_needs(ann, camera.id, sky))
    _ = ann.send(new_list(ann, camera.id, [mirror.id]))
    expect loads(admin) == ["Mirror", ""]
  })
}

test "a sheet has the reason for a concern that was saved before reasons were marked"
    with scenarios {
  play_on(store, () => {
    (admin, ann, bo) = (returned("admin"), returned("ann"), returned("bo"))
    saved = admin.send(Server.overview.get())
    (top, mirror) = (saved.decks[0].id, saved.instruments[1].id)
    bo.send(Server.messages.send(mirror, "Any news?"))
    expect [admin, bo, ann].map(person => cells(person, top)[1][11..].join(": "))
      == ["Earlier concern: Too dusty.", "Earlier concern: Too dusty.", "Earlier concern: "]

    bo.send(concern(bo, mirror, "Still dusty."))
    expect cells(admin, top)[1][11..].join(": ") == "Has a concern: Still dusty."
  })
}

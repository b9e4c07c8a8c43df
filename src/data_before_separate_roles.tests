// Scenes on test/data_before_separate_roles/, which the build of commit 8212fb3 saved, before staff
// were kept from having instruments. Ann's camera and Bo's mirror are on the top deck. She
// accepted, he raised a concern, and she was then made an engineer.
import test_tabs { css }
import server/scenarios { TestClient }
import ../share/figures { modest }
import ./account { returned }
import ./answers { acceptance, accepted, concern }
import ./instruments { new_figures }
import ./main { SavedStore, play_on }
import ./overview
import ./people { id_of }
import ./sheets { cells }

with scenarios, test_tabs

const state_0: [u8] = embed "../test/data_before_separate_roles/state.0"
const state_1: [u8] = embed "../test/data_before_separate_roles/state.1"
const state_end: [u8] = embed "../test/data_before_separate_roles/state.end"
const store = SavedStore { state_0, state_1, state_end }

fn camera_of(ann: TestClient) -> Text { copy ann.send(Server.overview.get()).instruments[0].id }

test "staff keep their instruments and answers, but can't answer until they're a customer" {
  play_on(store, () => {
    (admin, ann) = (returned("admin"), returned("ann"))
    (camera, ann_id) = (camera_of(ann), id_of("ann"))
    expect ann.send(concern(ann, camera, "Why?")) fails e and e.kind is :forbidden
    expect accepted(ann) == "Camera"

    _ = ann.send(new_figures(ann, camera, modest(6)))
    expect ann.send(acceptance(ann, camera)) fails e and e.kind is :forbidden
    expect admin.send(Server.people.set_role(ann_id, :admin)) fails e and e.kind is :invalid

    admin.send(Server.people.set_role(ann_id, :customer))
    ann.send(acceptance(ann, camera))
    expect accepted(ann) == "Camera"
  })
}

test "staff aren't asked for an answer that they can't give" {
  play_on(store, () => {
    ann = returned("ann")
    if each(false, true) { _ = ann.send(new_figures(ann, camera_of(ann), modest(6))) }
    tab = ann.open_tab("/")
    expect tab.count(css(".callout")) == 0
    for link in [css(".deck-cards h2 a"), css("td .named a", text: "Camera")] {
      tab.click(link)
      expect tab.texts(css(".answer"))
        == ["You can't answer for Camera while you're an engineer or an admin."]
    }
  })
}

test "a concern that an earlier release saved outlasts a change to its deck" {
  play_on(store, () => {
    ann = returned("ann")
    _ = ann.send(new_figures(ann, camera_of(ann), modest(6)))
    expect ann.open_tab("/").texts(css("aside .list .badge")) == ["Earlier concern"]
  })
}

test "a sheet has the reason for that concern" {
  play_on(store, () => {
    admin = returned("admin")
    rows = cells(admin, admin.send(Server.overview.get()).decks[0].id)
    expect rows.map(it => it[11..].join(": ")) == ["Accepted: ", "Has a concern: Too dusty."]
  })
}

// Scenes on test/earlier_data/, which the build of commit 8212fb3 saved. Ann's camera and Bo's
// mirror are on the top deck. She accepted, he raised a concern, and she was then made an engineer,
// which no later build allows.
import test_tabs { css }
import server/scenarios { TestClient, anonymous, checkpoint }
import ../share/figures { modest }
import ./account { mailed_code, signed_in }
import ./answers { acceptance, accepted, concern }
import ./instruments { new_figures }
import ./main { play_with_files }
import ./overview
import ./people { id_of }
import ./reset
import ./sheets { cells }

with scenarios, test_tabs

const state_0: [u8] = embed "../test/earlier_data/state.0"
const state_1: [u8] = embed "../test/earlier_data/state.1"
const state_end: [u8] = embed "../test/earlier_data/state.end"

fn play_on_earlier_data(scene: fn()) {
  play_with_files(
    [("data/state.0", state_0), ("data/state.1", state_1), ("data/state.end", state_end)],
    scene,
  )
}

// A scene can't check a real password hash, so they choose a new password.
pub fn returned(name: Str) -> TestClient {
  since = checkpoint()
  anonymous().send(Server.reset.send_link("{name}@example.com"))
  anonymous().send(Server.reset.set_password(mailed_code(name, since), "a-password"))
  signed_in(name)
}

fn camera_of(ann: TestClient) -> Text { copy ann.send(Server.overview.get()).instruments[0].id }

test "staff keep their instruments and answers, but can't answer until they're a customer" {
  play_on_earlier_data(() => {
    (admin, ann) = (returned("admin"), returned("ann"))
    (camera, ann_id) = (camera_of(ann), id_of("ann"))
    expect ann.send(concern(ann, camera, "Why?")) fails e and e.kind is :forbidden
    expect accepted(ann) == "Camera"

    _ = ann.send(new_figures(ann, camera, modest(6)))
    expect ann.send(acceptance(ann, camera)) fails e and e.kind is :forbidden
    expect admin.send(Server.people.set_role(ann_id, :admin)) fails e and e.kind is :invalid

    admin.send(Server.people.set_role(ann_id, :customer))
    ann.send(acceptance(ann, camera))
    expect accepted(ann) == "Camera"
  })
}

test "staff aren't asked for an answer that they can't give" {
  play_on_earlier_data(() => {
    ann = returned("ann")
    if each(false, true) { _ = ann.send(new_figures(ann, camera_of(ann), modest(6))) }
    tab = ann.open_tab("/")
    expect tab.count(css(".callout")) == 0
    for link in [css(".deck-cards h2 a"), css("td .named a", text: "Camera")] {
      tab.click(link)
      expect tab.texts(css(".answer"))
        == ["You can't answer for Camera while you're an engineer or an admin."]
    }
  })
}

test "a concern that an earlier release saved outlasts a change to its deck" {
  play_on_earlier_data(() => {
    ann = returned("ann")
    _ = ann.send(new_figures(ann, camera_of(ann), modest(6)))
    expect ann.open_tab("/").texts(css("aside .list .badge")) == ["Earlier concern"]
  })
}

test "a sheet has the reason for that concern" {
  play_on_earlier_data(() => {
    admin = returned("admin")
    rows = cells(admin, admin.send(Server.overview.get()).decks[0].id)
    expect rows.map(it => it[11..].join(": ")) == ["Accepted: ", "Has a concern: Too dusty."]
  })
}

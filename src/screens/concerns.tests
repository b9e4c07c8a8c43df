// What stays before the engineers.
import test_tabs { css }
import server/scenarios { TestClient, becomes_true, checkpoint, kill, start, wait }
import /share/figures { modest }
import /src/answers { acceptance, concern }
import /src/cast { Cast, top_agreed, top_proposed }
import /src/instruments { new_figures }
import /src/main { play }
import /src/messages
import /src/people { id_of }
import /src/proposals { place }

with scenarios, test_tabs

// Each instrument under "Needs an engineer", with its badges.
pub fn needing_an_engineer(engineer: TestClient) -> List<Text> {
  listed(engineer, "aside .list:not(.inbox)")
}

fn on_decks(person: TestClient) -> List<Text> { listed(person, ".deck-cards .list") }

fn listed(person: TestClient, list: Str) -> List<Text> {
  tab = person.open_tab("/")
  found = tab.texts(css("{list} :is(a, .badge)"))
  tab.close()
  found
}

test "a concern outlasts a neighbor's changes and a restart, until its customer answers again" {
  play(() => {
    Cast { eve, ann, bo, camera, mirror, .. } = top_proposed()
    ann.send(acceptance(ann, camera))
    bo.send(concern(bo, mirror, "Too dusty."))
    wait(1m)
    since = checkpoint()
    for figures in [modest(5.1), modest(5)] { _ = ann.send(new_figures(ann, camera, figures)) }
    wait(1m)
    expect since.outgoing_calls("MAIL bo@example.com").size == 1
    expect on_decks(ann) == ["Camera", "Not answered", "Mirror", "Earlier concern"]
    expect needing_an_engineer(eve) == ["Mirror", "Earlier concern", "Drill", "No deck yet"]
    kill()
    start([])
    expect needing_an_engineer(eve) == ["Mirror", "Earlier concern", "Drill", "No deck yet"]

    tab = bo.open_tab("/")
    expect tab.texts(css(".deck-cards .spread .badge")) == ["0 of 2 accepted", "Empty"]
    tab.click("Review for Mirror")
    tab.click("Accept for Mirror")
    expect on_decks(ann) == ["Camera", "Not answered", "Mirror", "Accepted"]
    expect needing_an_engineer(eve) == ["Drill", "No deck yet"]

    _ = ann.send(new_figures(ann, camera, modest(6)))
    expect on_decks(ann) == ["Camera", "Not answered", "Mirror", "Not answered"]
  })
}

test "a concern outlasts a neighbor's move, but not its own instrument's" {
  play(() => {
    Cast { eve, bo, top, side, camera, mirror, .. } = top_proposed()
    bo.send(concern(bo, mirror, "Too dusty."))
    place(eve, side, [camera])
    expect on_decks(eve) == ["Mirror", "Earlier concern", "Camera", "Not answered"]

    place(eve, side, [mirror])
    expect on_decks(eve) == ["Camera", "Not answered", "Mirror", "Not answered"]
    expect needing_an_engineer(eve) == ["Drill", "No deck yet"]
    place(eve, top, [mirror])
    expect on_decks(eve) == ["Mirror", "Not answered", "Camera", "Not answered"]
    expect needing_an_engineer(eve) == ["Drill", "No deck yet"]
  })
}

test "every screen shows an earlier concern, and a neighbor still can't read its reason" {
  play(() => {
    Cast { eve, ann, bo, top, camera, mirror, .. } = top_proposed()
    bo.send(concern(bo, mirror, "Too dusty."))
    _ = ann.send(new_figures(ann, camera, modest(6)))
    tab = ann.open_tab("/")
    expect tab.is_visible("Mirror, 5 MU: Earlier concern")
    expect tab.has_text(css(".legend"), "Earlier concern")
    tab.visit("/decks/{top}")
    expect tab.texts(css("td .badge")) == ["Not answered", "Earlier concern"]
    tab.visit("/instruments")
    expect tab.texts(css("td .badge")) == ["Not answered", "No deck yet", "Earlier concern"]
    tab.visit("/instruments/{mirror}")
    expect tab.texts(css("hgroup .badge")) == ["Earlier concern"]
    expect ann.send(Server.messages.thread(mirror)) fails e and e.kind is :forbidden
    expect eve.open_tab("/planner").texts(css(".payload .badge")) == ["Earlier concern"]
  })
}

test "a deck that waits on a disabled customer needs an engineer, and only staff are told why" {
  play(() => {
    Cast { eve, ann, camera, .. } = top_agreed()
    eve.send(Server.people.set_disabled(id_of("Bo"), true))
    office = eve.open_tab("/")
    expect office.texts(css(".deck-cards .spread .badge")) == ["Agreed", "Empty"]
    expect needing_an_engineer(eve) == ["Drill", "No deck yet"]

    _ = ann.send(new_figures(ann, camera, modest(6)))
    expect needing_an_engineer(eve)
      == ["Mirror", "Not answered", "Customer disabled", "Drill", "No deck yet"]
    expect on_decks(ann) == ["Camera", "Not answered", "Mirror", "Not answered"]
    expect not ann.open_tab("/").screen().contains("disabled")
    expect becomes_true(15s, () => office.is_visible("Customer disabled"))

    eve.send(Server.people.set_disabled(id_of("Bo"), false))
    expect needing_an_engineer(eve) == ["Drill", "No deck yet"]
    expect becomes_true(15s, () => not office.is_visible("Customer disabled"))
  })
}

// `is_stuck` says whether an instrument needs an engineer even if its customer can sign in.
table Situation     | badge: Str        | is_stuck: Bool | holds_up_deck: Bool {
  unplaced          | "No deck yet"     | true           | false
  unanswered        | "Not answered"    | false          | true
  accepted          | "Accepted"        | false          | false
  concerned         | "Has a concern"   | true           | true
  concerned_earlier | "Earlier concern" | true           | true
}

test "an instrument is listed once if only an engineer can move things on, and otherwise isn't" {
  play(() => {
    Cast { eve, ann, bo, camera, mirror, .. } = top_proposed()
    (situation, is_disabled) = (each(Situation.all), each(false, true))
    match situation {
      :unplaced => place(eve, none, [mirror])
      :unanswered => {}
      :accepted => bo.send(acceptance(bo, mirror))
      :concerned | :concerned_earlier => bo.send(concern(bo, mirror, "Too dusty."))
    }

    if situation is :concerned_earlier { _ = ann.send(new_figures(ann, camera, modest(6))) }
    if is_disabled { eve.send(Server.people.set_disabled(id_of("Bo"), true)) }

    is_marked = is_disabled and situation.holds_up_deck
    var row = List<Text>()
    if situation.is_stuck or is_marked { row = ["Mirror", situation.badge] }
    if is_marked { row.push("Customer disabled") }
    expect needing_an_engineer(eve) == row + ["Drill", "No deck yet"]
  })
}

import server/scenarios { TestClient, wait }
import ../share/figures { sample }
import ../share/lander { Happening }
import ./answers { acceptance, accepted, concern }
import ./cast { Cast, both_agreed, both_proposed }
import ./instruments { withdrawal }
import ./main { play }
import ./state { Event }

fn inbox(person: TestClient) -> List<Text> {
  person.send(Server.messages.latest()).map(it => "{it.instrument}: {it.message.text}")
}

test "a thread is between its customer and the engineers" with scenarios {
  play(() => {
    Cast { eve, ann, bo, camera, mirror, .. } = both_proposed()
    bo.send(Server.messages.send(mirror, "When is the review?"))
    wait(1m)
    ann.send(Server.messages.send(camera, "Can we face the sun?"))
    eve.send(Server.messages.send(camera, "Yes."))

    read = ann.send(Server.messages.thread(camera)).map(it => (it.author, it.is_from_customer))
    expect read == [("Ann", true), ("Eve", false)]
    expect inbox(eve) == ["Camera: Yes.", "Mirror: When is the review?"]
    expect inbox(ann) == ["Camera: Yes."]
    expect bo.send(Server.messages.thread(camera)) fails e and e.kind is :forbidden
    expect bo.send(Server.messages.send(camera, "Hello")) fails e and e.kind is :forbidden
  })
}

test "a concern takes back just that acceptance, and its reason goes to the engineers"
    with scenarios {
  play(() => {
    Cast { eve, ann, bo, camera, .. } = both_agreed()
    raising = concern(ann, camera, "Too tight.")
    expect bo.send(raising) fails e and e.kind is :forbidden
    ann.send(raising)
    expect accepted(bo) == "Mirror Drill" and inbox(eve) == ["Camera: Too tight."]
    ann.send(acceptance(ann, camera))
    expect accepted(bo) == "Camera Mirror Drill"
  })
}

test "a late acceptance doesn't undo a newer concern" with scenarios {
  play(() => {
    Cast { ann, camera, .. } = both_proposed()
    late = acceptance(ann, camera)
    ann.send(concern(ann, camera, "Too tight."))
    expect ann.send(late) fails e and e.code == "changed_elsewhere"
  })
}

test "withdrawing an instrument leaves its customer's other threads" with scenarios {
  play(() => {
    Cast { eve, bo, mirror, drill, .. } = both_proposed()
    for id in [mirror, drill, mirror] { bo.send(Server.messages.send(id, "Hello")) }
    bo.send(withdrawal(bo, mirror))
    expect inbox(eve) == ["Drill: Hello"]
  })
}

// Bo's mirror, as an earlier release would have saved it. The numbers are milliseconds.
fn unmarked(happenings: [(Int, Happening)], written: [(Int, Str, Str)]) -> State {
  var db = State {}
  db.instruments.insert("mirror", Instrument {
    owner_id: "bo",
    name: "Mirror",
    description: "",
    figures: sample(),
  })

  for i, (ms, what) in happenings {
    db.events.insert("{i}", Event {
      at: Moment.epoch() + Duration.from_ms(ms),
      actor_id: "bo",
      what,
      instrument_id: "mirror",
      instrument_name: "Mirror",
      deck_id: "top",
      deck_name: "Top",
      cleared: 0,
    })
  }

  for i, (ms, author_id, text) in written {
    message = state.Message { author_id, text, at: Moment.epoch() + Duration.from_ms(ms) }
    db.messages.insert(("mirror", i), Private("bo", message))
  }

  db
}

test "an unmarked reason is what its customer wrote just as the latest concern was raised" {
  db = unmarked(
    [
      (1, :answered(:concerned)), (2, :answered(:accepted)), (5, :answered(:concerned)),
      (6, :changed(sample(), sample(9))),
    ],
    [
      (1, "bo", "Too dusty."), (4, "bo", "When?"), (5, "eve", "Soon."), (5, "bo", "Still dusty."),
      (6, "bo", "Any news?"),
    ],
  )
  expect reason(db, backend.fake_user("bo"), "mirror") == "Still dusty."
  expect reason(db, backend.fake_user("ann"), "mirror") is none
}

test "an unmarked reason isn't guessed, if two messages could be it" {
  db = unmarked([(5, :answered(:concerned))], [(5, "bo", "Too dusty."), (5, "bo", "Any news?")])
  expect reason(db, backend.fake_user("bo"), "mirror") is none
}

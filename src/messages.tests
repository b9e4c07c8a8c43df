import server/scenarios { TestClient, wait }
import ../share/figures { sample }
import ../share/lander { Happening }
import ./answers { Cast, acceptance, accepted, agreed, proposed, question }
import ./instruments { withdrawal }
import ./main { play }
import ./state { Event }

fn inbox(person: TestClient) -> List<Text> {
  person.send(Server.messages.latest()).map(it => "{it.instrument}: {it.message.text}")
}

test "a thread is between its customer and the engineers" with scenarios {
  play(() => {
    Cast { eve, ann, bo, drill, camera, .. } = proposed()
    bo.send(Server.messages.send(camera, "When is the review?"))
    wait(1m)
    ann.send(Server.messages.send(drill, "Can we face the sun?"))
    eve.send(Server.messages.send(drill, "Yes."))

    read = ann.send(Server.messages.thread(drill)).map(it => (it.author, it.is_from_customer))
    expect read == [("ann", true), ("Eve", false)]
    expect inbox(eve) == ["Drill: Yes.", "Camera: When is the review?"]
    expect inbox(ann) == ["Drill: Yes."]
    expect bo.send(Server.messages.thread(drill)) fails e and e.kind is :forbidden
    expect bo.send(Server.messages.send(drill, "Hello")) fails e and e.kind is :forbidden
  })
}

test "a concern takes back just that acceptance, and its reason goes to the engineers"
    with scenarios {
  play(() => {
    Cast { eve, ann, bo, drill, .. } = agreed()
    concern = Server.answers.raise_concern(question(ann, drill), "Too tight.")
    expect bo.send(concern) fails e and e.kind is :forbidden
    ann.send(concern)
    expect accepted(bo) == "Camera Mirror" and inbox(eve) == ["Drill: Too tight."]
    ann.send(acceptance(ann, drill))
    expect accepted(bo) == "Drill Camera Mirror"
  })
}

test "a late acceptance doesn't undo a newer concern" with scenarios {
  play(() => {
    Cast { ann, drill, .. } = proposed()
    late = acceptance(ann, drill)
    ann.send(Server.answers.raise_concern(question(ann, drill), "Too tight."))
    expect ann.send(late) fails e and e.code == "changed_elsewhere"
  })
}

test "withdrawing an instrument leaves its customer's other threads" with scenarios {
  play(() => {
    Cast { eve, bo, camera, mirror, .. } = proposed()
    for id in [camera, mirror, camera] { bo.send(Server.messages.send(id, "Hello")) }
    bo.send(withdrawal(bo, camera))
    expect inbox(eve) == ["Mirror: Hello"]
  })
}

// Bo's mirror, as an earlier release would have saved it. The numbers are milliseconds.
fn unmarked(happenings: [(Int, Happening)], written: [(Int, Str, Str)]) -> State {
  var db = State {}
  db.instruments.insert("mirror", Instrument {
    owner_id: "bo",
    name: "Mirror",
    description: "",
    figures: sample(),
  })

  for i, (ms, what) in happenings {
    db.events.insert("{i}", Event {
      at: Moment.epoch() + Duration.from_ms(ms),
      actor_id: "bo",
      what,
      instrument_id: "mirror",
      instrument_name: "Mirror",
      deck_id: "top",
      deck_name: "Top",
      cleared: 0,
    })
  }

  for i, (ms, author_id, text) in written {
    message = state.Message { author_id, text, at: Moment.epoch() + Duration.from_ms(ms) }
    db.messages.insert(("mirror", i), Private("bo", message))
  }

  db
}

test "an unmarked reason is what its customer wrote just as the latest concern was raised" {
  db = unmarked(
    [
      (1, :answered(:concerned)), (2, :answered(:accepted)), (5, :answered(:concerned)),
      (6, :changed(sample(), sample(9))),
    ],
    [
      (1, "bo", "Too dusty."), (4, "bo", "When?"), (5, "eve", "Soon."), (5, "bo", "Still dusty."),
      (6, "bo", "Any news?"),
    ],
  )
  expect reason(db, backend.fake_user("bo"), "mirror") == "Still dusty."
  expect reason(db, backend.fake_user("ann"), "mirror") is none
}

test "an unmarked reason isn't guessed, if two messages could be it" {
  db = unmarked([(5, :answered(:concerned))], [(5, "bo", "Too dusty."), (5, "bo", "Any news?")])
  expect reason(db, backend.fake_user("bo"), "mirror") is none
}

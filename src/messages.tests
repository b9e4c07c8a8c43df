import server/scenarios { TestClient, wait }
import ./answers { Cast, acceptance, accepted, agreed, proposed, question }
import ./instruments { withdrawal }
import ./main { play }

fn inbox(person: TestClient) -> List<Text> {
  person.send(Server.messages.latest()).map(it => "{it.instrument}: {it.message.text}")
}

test "a thread is between its customer and the engineers" with scenarios {
  play(() => {
    Cast { eve, ann, bo, drill, camera, .. } = proposed()
    bo.send(Server.messages.send(camera, "When is the review?"))
    wait(1m)
    ann.send(Server.messages.send(drill, "Can we face the sun?"))
    eve.send(Server.messages.send(drill, "Yes."))

    read = ann.send(Server.messages.thread(drill)).map(it => (it.author, it.is_from_customer))
    expect read == [("ann", true), ("eve", false)]
    expect inbox(eve) == ["Drill: Yes.", "Camera: When is the review?"]
    expect inbox(ann) == ["Drill: Yes."]
    expect bo.send(Server.messages.thread(drill)) fails e and e.kind is :forbidden
    expect bo.send(Server.messages.send(drill, "Hello")) fails e and e.kind is :forbidden
  })
}

test "a concern takes back just that acceptance, and its reason goes to the engineers"
    with scenarios {
  play(() => {
    Cast { eve, ann, bo, drill, .. } = agreed()
    concern = Server.answers.raise_concern(question(ann, drill), "Too tight.")
    expect bo.send(concern) fails e and e.kind is :forbidden
    ann.send(concern)
    expect accepted(bo) == "Camera Mirror" and inbox(eve) == ["Drill: Too tight."]
    ann.send(acceptance(ann, drill))
    expect accepted(bo) == "Drill Camera Mirror"
  })
}

test "a late acceptance doesn't undo a newer concern" with scenarios {
  play(() => {
    Cast { ann, drill, .. } = proposed()
    late = acceptance(ann, drill)
    ann.send(Server.answers.raise_concern(question(ann, drill), "Too tight."))
    expect ann.send(late) fails e and e.code == "changed_elsewhere"
  })
}

test "withdrawing an instrument leaves its customer's other threads" with scenarios {
  play(() => {
    Cast { eve, bo, camera, mirror, .. } = proposed()
    for id in [camera, mirror, camera] { bo.send(Server.messages.send(id, "Hello")) }
    bo.send(withdrawal(bo, camera))
    expect inbox(eve) == ["Mirror: Hello"]
  })
}

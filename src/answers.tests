import calls { ExportCall }
import server/scenarios { TestClient, kill, start }
import ./cast { Cast, both_agreed, both_proposed }
import ./main { play }
import ./proposals { moves_to, place, proposal }
import ./overview

// What this person's screen would be asking about an instrument that's on a deck.
fn question(person: TestClient, id: Str) -> Seen<Question> {
  for group in person.send(Server.overview.get()).groups() {
    if group.instruments.first_where(it => it.id == id) is some(it) {
      return Seen.of(group.question_for(it))
    }
  }

  panic("it's on no deck")
}

pub fn acceptance(person: TestClient, id: Str) -> ExportCall<()> {
  Server.answers.accept(question(person, id))
}

pub fn concern(person: TestClient, id: Str, reason: Str) -> ExportCall<()> {
  Server.answers.raise_concern(question(person, id), reason)
}

// The names of the instruments that have accepted.
pub fn accepted(person: TestClient) -> Text {
  instruments = person.send(Server.overview.get()).instruments
  instruments.filter(it => it.answer is some(:accepted)).map(it => it.name).join(" ")
}

test "a deck is agreed once each of its customers accepts, and stays so after a crash"
    with scenarios {
  play(() => {
    Cast { ann, bo, camera, mirror, .. } = both_proposed()
    (anns, bos) = (acceptance(ann, camera), acceptance(bo, mirror))
    ann.send(anns)
    expect not ann.send(Server.overview.get()).groups()[0].is_agreed()
    bo.send(bos)
    kill()
    start([])
    expect ann.send(Server.overview.get()).groups().map(it => it.is_agreed()) == [true, false]
  })
}

test "neither a neighbor nor an engineer can accept for a customer" with scenarios {
  play(() => {
    Cast { eve, bo, camera, .. } = both_proposed()
    for person in [eve, bo] {
      expect person.send(acceptance(person, camera)) fails e and e.kind is :forbidden
    }
  })
}

test "an acceptance leaves a neighbor's concern standing" with scenarios {
  play(() => {
    Cast { ann, bo, camera, mirror, .. } = both_proposed()
    bo.send(concern(bo, mirror, "Too dusty."))
    ann.send(acceptance(ann, camera))
    expect ann.send(Server.overview.get()).instruments.map(it => it.answer)
      == [some(Answer.accepted), some(Answer.concerned), none]
  })
}

test "a move clears the decks that it leaves and joins, and no others" with scenarios {
  play(() => {
    Cast { eve, top, side, camera, .. } = both_agreed()
    (to, left): (Text?, Str) =
      each((some(side), ""), (none, "Drill"), (some(top), "Camera Mirror Drill"))
    place(eve, to, [camera])
    expect accepted(eve) == left
  })
}

test "an acceptance from before a change is refused, even if that was undone" with scenarios {
  play(() => {
    Cast { eve, ann, top, side, camera, drill, .. } = both_proposed()
    late = acceptance(ann, camera)
    for deck in [top, side] {
      place(eve, deck, [drill])
      expect ann.send(late) fails e and e.message.starts_with("This deck has changed")
    }

    place(eve, none, [camera])
    expect ann.send(late) fails e and e.message == "Camera is no longer on a deck."
  })
}

test "an engineer doesn't clear an acceptance that they haven't seen" with scenarios {
  play(() => {
    Cast { eve, ann, top, camera, drill, .. } = both_proposed()
    late = proposal(eve, moves_to(top, [drill]))
    ann.send(acceptance(ann, camera))
    expect eve.send(late) fails e and e.code == "changed_elsewhere"
  })
}

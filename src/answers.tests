import calls { ExportCall }
import server/scenarios { TestClient, kill, start }
import ../share/figures { sample }
import ./decks { added_deck }
import ./instruments { entered }
import ./main { play }
import ./people { engineer, invited }
import ./proposals { moves_to, place, proposal }
import ./overview

// What this person's screen would be asking about an instrument that's on a deck.
pub fn question(person: TestClient, id: Str) -> Seen<Question> {
  for group in person.send(Server.overview.get()).groups() {
    if group.instruments.first_where(it => it.id == id) is some(it) {
      return Seen.of(group.question_for(it))
    }
  }

  panic("it's on no deck")
}

pub fn acceptance(person: TestClient, id: Str) -> ExportCall<()> {
  Server.answers.accept(question(person, id))
}

// The names of the instruments that have accepted.
pub fn accepted(person: TestClient) -> Text {
  instruments = person.send(Server.overview.get()).instruments
  instruments.filter(it => it.answer is some(:accepted)).map(it => it.name).join(" ")
}

pub data Cast {
  eve: TestClient,
  ann: TestClient,
  bo: TestClient,
  top: Text,
  side: Text,
  drill: Text,
  camera: Text,
  mirror: Text,
}

// Ann's drill shares the top deck with Bo's camera, and Bo's mirror has the side deck to itself.
// Eve is the engineer.
pub fn proposed() -> Cast {
  (eve, ann, bo) = (engineer(), invited("ann"), invited("bo"))
  (top, side) = (added_deck(eve, "Top", 30), added_deck(eve, "Side", 30))
  drill = entered(ann, "Drill")
  (camera, mirror) =
    (entered(bo, "Camera", sample(heat: 4, noise_tolerance: 5)), entered(bo, "Mirror"))
  eve.send(proposal(eve, moves_to(top, [drill, camera]) + moves_to(side, [mirror])))
  Cast { eve, ann, bo, top, side, drill, camera, mirror }
}

// The same, once all three have accepted.
pub fn agreed() -> Cast {
  cast = proposed()
  cast.ann.send(acceptance(cast.ann, cast.drill))
  for id in [cast.camera, cast.mirror] { cast.bo.send(acceptance(cast.bo, id)) }
  cast
}

test "a deck is agreed once each of its customers accepts, and stays so after a crash"
    with scenarios {
  play(() => {
    Cast { ann, bo, drill, camera, .. } = proposed()
    (anns, bos) = (acceptance(ann, drill), acceptance(bo, camera))
    ann.send(anns)
    expect not ann.send(Server.overview.get()).groups()[0].is_agreed()
    bo.send(bos)
    kill()
    start([])
    expect ann.send(Server.overview.get()).groups().map(it => it.is_agreed()) == [true, false]
  })
}

test "neither a neighbor nor an engineer can accept for a customer" with scenarios {
  play(() => {
    Cast { eve, bo, drill, .. } = proposed()
    for person in [eve, bo] {
      expect person.send(acceptance(person, drill)) fails e and e.kind is :forbidden
    }
  })
}

test "an acceptance leaves a neighbor's concern standing" with scenarios {
  play(() => {
    Cast { ann, bo, drill, camera, .. } = proposed()
    bo.send(Server.answers.raise_concern(question(bo, camera), "Too dusty."))
    ann.send(acceptance(ann, drill))
    expect ann.send(Server.overview.get()).instruments.map(it => it.answer)
      == [some(Answer.accepted), some(Answer.concerned), none]
  })
}

test "a move clears the decks that it leaves and joins, and no others" with scenarios {
  play(() => {
    Cast { eve, top, side, drill, .. } = agreed()
    (to, left): (Text?, Str) =
      each((some(side), ""), (none, "Mirror"), (some(top), "Drill Camera Mirror"))
    place(eve, to, [drill])
    expect accepted(eve) == left
  })
}

test "an acceptance from before a change is refused, even if that was undone" with scenarios {
  play(() => {
    Cast { eve, ann, top, side, drill, mirror, .. } = proposed()
    late = acceptance(ann, drill)
    for deck in [top, side] {
      place(eve, deck, [mirror])
      expect ann.send(late) fails e and e.message.starts_with("This deck has changed")
    }

    place(eve, none, [drill])
    expect ann.send(late) fails e and e.message == "Drill is no longer on a deck."
  })
}

test "an engineer doesn't clear an acceptance that they haven't seen" with scenarios {
  play(() => {
    Cast { eve, ann, top, drill, mirror, .. } = proposed()
    late = proposal(eve, moves_to(top, [mirror]))
    ann.send(acceptance(ann, drill))
    expect eve.send(late) fails e and e.code == "changed_elsewhere"
  })
}

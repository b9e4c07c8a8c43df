import calls { ExportCall }
import tasks
import server/scenarios { TestClient }
import ../share/figures { sample }
import ./answers { accepted }
import ./cast { Cast, both_agreed }
import ./decks { added_deck }
import ./instruments { entered }
import ./main { play }
import ./people { engineer, invited }

// The call that the planner would send, from the lander as it is now.
pub fn proposal(staff: TestClient, moves: [Move]) -> ExportCall<()> {
  Server.proposals.propose(Seen.of(plan.affected(staff.send(Server.overview.get()), moves)), moves)
}

pub fn moves_to(deck_id: Text?, ids: [Text]) -> List<Move> {
  ids.map(id => Move { instrument_id: id, to: deck_id })
}

pub fn place(staff: TestClient, deck_id: Text?, ids: [Text]) {
  staff.send(proposal(staff, moves_to(deck_id, ids)))
}

// The names of the instruments on each deck.
pub fn loads(person: TestClient) -> List<Text> {
  person.send(Server.overview.get())
    .groups()
    .map(group => group.instruments.map(it => it.name).join(" "))
}

test "a group is refused, with its reasons, if its neighbors add up to too much" with scenarios {
  play(() => {
    (eve, ann) = (engineer(), invited("ann"))
    (top, side) = (added_deck(eve, "Top", 29), added_deck(eve, "Side", 29))
    camera = entered(ann, "Camera", sample(noise: 50, noise_tolerance: 10))
    (radio, drill) =
      (entered(ann, "Radio", sample(noise: 6)), entered(ann, "Drill", sample(noise: 5)))
    place(eve, top, [camera, radio])

    moves = moves_to(side, [entered(ann, "Mirror")]) + moves_to(top, [drill])
    expect eve.send(proposal(eve, moves)) fails e
      and e.message
        == "That doesn't work on Top. The deck would carry 30 MU, and its limit is 29. Camera would get 11 NU of noise, and tolerates 10."
    expect loads(ann) == ["Camera Radio", ""]
  })
}

test "two full decks can swap their instruments" with scenarios {
  play(() => {
    (eve, ann) = (engineer(), invited("ann"))
    (top, side) = (added_deck(eve, "Top", 10), added_deck(eve, "Side", 10))
    (radio, drill) = (entered(ann, "Radio"), entered(ann, "Drill"))
    eve.send(proposal(eve, moves_to(top, [radio]) + moves_to(side, [drill])))
    eve.send(proposal(eve, moves_to(top, [drill]) + moves_to(side, [radio])))
    expect loads(ann) == ["Drill", "Radio"]
  })
}

test "a proposal does what its preview showed, even if a move goes nowhere" with scenarios {
  play(() => {
    Cast { eve, top, side, camera, drill, .. } = both_agreed()
    moves = moves_to(each(some(top), some(side), none), [camera])
      + moves_to(each(some(top), some(side), none), [drill])
    was = eve.send(Server.overview.get())
    eve.send(proposal(eve, moves))
    now = eve.send(Server.overview.get())
    expect plan.affected(was, moves).acceptances() == now.instruments.count(it => it.answer is none)
    expect now.instruments == plan.preview(was, moves).instruments
  })
}

test "a proposal can't clear a deck by moving an instrument away and back" with scenarios {
  play(() => {
    Cast { eve, top, side, camera, .. } = both_agreed()
    expect eve.send(proposal(eve, moves_to(side, [camera]) + moves_to(top, [camera]))) fails e
      and e.message == "A proposal can only move an instrument once."
    expect accepted(eve) == "Camera Mirror Drill"
  })
}

test "a proposal needs an engineer, and a deck and an instrument that exist" with scenarios {
  play(() => {
    (eve, ann) = (engineer(), invited("ann"))
    (top, drill) = (added_deck(eve, "Top", 30), entered(ann, "Drill"))
    expect place(ann, top, [drill]) fails e and e.kind is :forbidden
    expect place(eve, "gone", [drill]) fails e and e.message == "That deck has been removed."
    expect place(eve, top, ["gone"]) fails e and e.message == "That instrument has been withdrawn."
  })
}

test "of two engineers who fill a deck at once, one is refused, and another deck isn't held up"
    with scenarios {
  play(() => {
    (eve, flo, ann) = (engineer(), engineer("flo"), invited("ann"))
    (top, side) = (added_deck(eve, "Top", 15), added_deck(eve, "Side", 15))
    sent = [
      (eve, proposal(eve, moves_to(top, [entered(ann, "Drill")]))),
      (flo, proposal(flo, moves_to(top, [entered(ann, "Radio")]))),
      (flo, proposal(flo, moves_to(side, [entered(ann, "Mirror")]))),
    ]
    simulate(only: [], () => {
      replies = tasks.map_index(sent.size, i => sent[i].0.post_call(sent[i].1))
      expect replies.count(reply => reply.contains("These decks have changed")) == 1
      expect loads(ann) == [if replies[0].status() == 200 { "Drill" } else { "Radio" }, "Mirror"]
    })
  })
}

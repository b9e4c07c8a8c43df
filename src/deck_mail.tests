import server/scenarios { Checkpoint, checkpoint, last_as_reply, set_peer, wait }
import ../share/figures { sample }
import ./answers { acceptance, concern }
import ./cast { Cast, both_agreed }
import ./instruments { new_figures, withdrawal }
import ./main { play }
import ./proposals { moves_to, proposal }
import ./messages
import ./people { id_of }

// The first lines of the one mail that this person has had.
pub fn only_mail(name: Str, since: Checkpoint, lines: Size) -> Text {
  mails = since.outgoing_calls("MAIL {name}@example.com")
  expect mails.size == 1
  last_as_reply(mails).body.lines()[..lines].join(" ")
}

test "new figures bring a mail to the neighbors, but not to whoever changed them" with scenarios {
  play(() => {
    Cast { ann, camera, .. } = both_agreed()
    wait(1m)
    since = checkpoint()
    _ = ann.send(new_figures(ann, camera, sample(heat: 1)))
    wait(1m)
    expect only_mail("bo", since, 2)
      == "Mirror: the group on Top needs your answer. Drill: you've accepted the group on Side."
    expect since.outgoing_calls("MAIL ann@example.com").is_empty()
  })
}

test "a proposal brings each customer one mail, even one whose instrument is taken off"
    with scenarios {
  play(() => {
    Cast { eve, top, camera, drill, .. } = both_agreed()
    wait(1m)
    since = checkpoint()
    eve.send(proposal(eve, moves_to(none, [camera]) + moves_to(top, [drill])))
    wait(1m)
    expect only_mail("ann", since, 1) == "Camera: it's on no deck."
    expect only_mail("bo", since, 1) == "Mirror: the group on Top needs your answer."
  })
}

test "answers and messages bring no mail, but a neighbor's withdrawal does" with scenarios {
  play(() => {
    Cast { eve, ann, bo, camera, drill, .. } = both_agreed()
    wait(1m)
    since = checkpoint()
    bo.send(concern(bo, drill, "Too dark."))
    ann.send(concern(ann, camera, "Too tight."))
    eve.send(Server.messages.send(camera, "It fits."))
    ann.send(acceptance(ann, camera))
    wait(1m)
    ann.send(withdrawal(ann, camera))
    wait(1m)
    expect only_mail("bo", since, 2)
      == "Mirror: the group on Top needs your answer. Drill: you've raised a concern about Side."
    expect since.outgoing_calls("MAIL ann@example.com").is_empty()
  })
}

test "a disabled customer is no longer mailed" with scenarios {
  play(() => {
    Cast { eve, camera, .. } = both_agreed()
    eve.send(Server.people.set_disabled(id_of("Bo"), true))
    wait(1m)
    since = checkpoint()
    eve.send(proposal(eve, moves_to(none, [camera])))
    wait(1m)
    expect only_mail("ann", since, 1) == "Camera: it's on no deck."
    expect since.outgoing_calls("MAIL bo@example.com").is_empty()
  })
}

test "a neighbor who keeps changing their figures can't flood a customer with mail" with scenarios {
  play(() => {
    Cast { ann, camera, .. } = both_agreed()
    wait(1m)
    since = checkpoint()
    for _ in 0..10 {
      for figures in [sample(heat: 1), sample()] {
        _ = ann.send(new_figures(ann, camera, figures))
        wait(1m)
      }
    }

    expect only_mail("bo", since, 1) == "Mirror: the group on Top needs your answer."
  })
}

test "a customer is told that an engineer has withdrawn their instrument, even from no deck"
    with scenarios {
  play(() => {
    Cast { eve, camera, .. } = both_agreed()
    if each(false, true) { eve.send(proposal(eve, moves_to(none, [camera]))) }
    wait(1m)
    since = checkpoint()
    eve.send(withdrawal(eve, camera))
    wait(1m)
    expect only_mail("ann", since, 1) == "Camera: an engineer has withdrawn it from the lander."
  })
}

test "a mail that's delayed until its instrument has gone isn't sent blank" with scenarios {
  play(() => {
    Cast { eve, camera, .. } = both_agreed()
    wait(1m)
    set_peer("smtp", :down)
    eve.send(proposal(eve, moves_to(none, [camera])))
    eve.send(withdrawal(eve, camera))
    wait(1m)
    since = checkpoint()
    set_peer("smtp", :ok)
    wait(30m)
    expect only_mail("ann", since, 1) == "Camera: an engineer has withdrawn it from the lander."
  })
}

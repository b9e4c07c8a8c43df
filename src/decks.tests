import server/scenarios { TestClient }
import ../share/features { Features }
import ../share/figures { Mass }
import ../share/names { Name }
import ./answers { acceptance, accepted }
import ./cast { Cast, both_proposed }
import ./instruments { entered }
import ./main { play }
import ./people { engineer, invited }
import ./proposals { place }

// Returns the new deck's id.
pub fn added_deck(
  staff: TestClient,
  name: Name,
  mass_limit: Mass,
  features: Features = Features {},
) -> Text {
  staff.send(Server.decks.add(DeckDetails { name, mass_limit, features }))
}

pub fn change_limit(deck: Deck, mass_limit: Mass) -> calls.ExportCall<DeckDetails> {
  was = deck.details()
  Server.decks.update(deck.id, Edit.of(was, DeckDetails { ..was, mass_limit }))
}

pub fn removal(person: TestClient, id: Str) -> calls.ExportCall<()> {
  group = person.send(Server.overview.get()).group(id) else panic("it isn't listed")
  Server.decks.remove(Seen.of(group.deck))
}

pub fn change_features(
  person: TestClient,
  id: Str,
  features: Features,
) -> calls.ExportCall<DeckDetails> {
  group = person.send(Server.overview.get()).group(id) else panic("it isn't listed")
  was = group.deck.details()
  Server.decks.update(id, Edit.of(was, DeckDetails { ..was, features }))
}

fn first_deck(person: TestClient) -> Deck { copy person.send(Server.overview.get()).decks[0] }

test "an engineer adds, changes and removes a deck" with scenarios {
  play(() => {
    eve = engineer()
    _ = added_deck(eve, "Top", 30)
    expect added_deck(eve, "TOP", 5) fails e and e.message == "Another deck has that name."

    as_it_was = first_deck(eve)
    _ = eve.send(change_limit(as_it_was, 45.5))
    expect first_deck(eve).mass_limit == 45.5
    expect eve.send(change_limit(as_it_was, 20)) fails e and e.code == "changed_elsewhere"
    expect eve.send(Server.decks.remove(Seen.of(as_it_was))) fails e
      and e.code == "changed_elsewhere"

    eve.send(Server.decks.remove(Seen.of(first_deck(eve))))
    expect eve.send(Server.overview.get()).decks.is_empty()
  })
}

test "a customer sees the decks, but can't change them" with scenarios {
  play(() => {
    (ann, _) = (invited("ann"), added_deck(engineer(), "Top", 30))
    top = first_deck(ann)
    expect added_deck(ann, "Mine", 99) fails e and e.kind is :forbidden
    expect ann.send(change_limit(top, 99)) fails e and e.kind is :forbidden
    expect ann.send(change_features(ann, top.id, features.sky)) fails e and e.kind is :forbidden
    expect ann.send(Server.decks.remove(Seen.of(top))) fails e and e.kind is :forbidden
  })
}

test "a deck can't be weakened below its load, or removed while it has one" with scenarios {
  play(() => {
    eve = engineer()
    place(eve, added_deck(eve, "Top", 30), [entered(invited("ann"), "Drill")])
    top = first_deck(eve)
    expect eve.send(change_limit(top, 9.9)) fails e
      and e.message == "This deck already carries 10 MU. Take something off first."
    expect eve.send(Server.decks.remove(Seen.of(top))) fails e
      and e.message == "Take the instruments off this deck first."
    expect eve.send(change_limit(top, 10)).mass_limit == 10
  })
}

test "a new limit clears no acceptance, and doesn't revive an out-of-date one" with scenarios {
  play(() => {
    Cast { eve, ann, bo, top, camera, mirror, drill, .. } = both_proposed()
    late = acceptance(ann, camera)
    place(eve, top, [drill])
    bo.send(acceptance(bo, mirror))
    _ = eve.send(change_limit(first_deck(eve), 40))
    expect ann.send(late) fails e and e.code == "changed_elsewhere"
    expect accepted(eve) == "Mirror"
  })
}

// How engineers set up the lander's decks.
import calls { Edit, Seen }
import server/backend { Staff, Tx }
import ../share/features { Features }
import ../share/figures { mass_unit, plain }
import ../share/fit
import ../share/lander { Deck, DeckDetails, Happening }
import ../share/names
import ./access
import ./history
import ./overview
import ./state { State }

export mutation add(_: Staff, edit db: State, edit tx: Tx, details: DeckDetails) -> Text {
  claim if succeeds {
    db.decks.row(result) is some(saved) and details_of(saved) == details
  }

  DeckDetails { name, mass_limit, features } = details
  id = tx.new_id()
  names.check_new(name, "deck", db.deck_names(except: id))
  db.decks.insert(id, state.Deck { name, mass_limit, features })
  id
}

export mutation update(
  staff: Staff,
  edit db: State,
  edit tx: Tx,
  id: Text,
  change: Edit<DeckDetails>,
) -> DeckDetails {
  claim if succeeds {
    (old db).decks.row(id) is some(was)
      and db.decks.row(id) is some(now)
      and change.over(details_of(was)) == details_of(now)
  }

  saved = access.deck_to_change(db, staff, id)
  details = change.over(overview.shown_deck(id, saved).details())
  DeckDetails { name, mass_limit, features } = details
  if name != saved.name { names.check_new(name, "deck", db.deck_names(except: id)) }
  db.decks.put(id, state.Deck { ..saved, name, mass_limit, features })
  if not db.deck_meets_limits(id) {
    load = plain(fit.total_mass(db.figures_on(id)))
    fail calls.invalid(
      "This deck already carries {load} {mass_unit}. Take something off first.",
      field: "mass_limit",
    )
  }

  if features != saved.features {
    if not db.deck_meets_terms(id) { fail still_needed(db, id, features) }
    what: Happening = :features_changed(saved.features, features)
    history.record(edit db, edit tx, history.Subject { deck_id: id }, what)
  }

  details
}

export mutation remove(staff: Staff, edit db: State, seen: Seen<Deck>) {
  id = seen.value.id
  seen.check_unchanged(overview.shown_deck(id, access.deck_to_change(db, staff, id)))
  if not db.is_empty_deck(id) {
    fail calls.invalid("Take the instruments off this deck first.")
  }

  db.decks.remove(id)
}

fn still_needed(db: State, id: Str, kept: Features) -> calls.CallError {
  reasons = db.instruments_on(id).flat_map(((_, it)) => {
    it.needs.missing_from(kept)
      .map(feature => "{it.name} is on this deck, and needs {feature.label}.")
  })

  calls.invalid(reasons.join(" "), field: "features")
}

spec fn details_of(saved: state.Deck) -> DeckDetails {
  DeckDetails { name: saved.name, mass_limit: saved.mass_limit, features: saved.features }
}

// What a customer does with their instruments.
import calls { Edit, Seen }
import server/backend { Tx, User }
import ../share/lander { Details }
import ./access
import ./deck_mail
import ./history
import ./names
import ./overview
import ./placing
import ./state { Instrument, State }

export mutation add(user: User, edit db: State, edit tx: Tx, details: Details) -> Text {
  claim if succeeds {
    db.instruments.row(result) is some(saved) and details_of(saved) == details
  }

  access.check_is_customer(user, tx)
  Details { name, description, figures, needs } = details
  id = tx.new_id()
  check_name(db, id, name)
  instrument = Instrument { owner_id: user.id, name, description, figures, needs }
  history.record(edit db, edit tx, id, instrument, :entered)
  db.instruments.insert(id, instrument)
  id
}

export mutation update(
  user: User,
  edit db: State,
  edit tx: Tx,
  id: Text,
  change: Edit<Details>,
) -> Details {
  // What was typed is saved, even if it no longer fits, and no neighbor pays for that with their
  // place.
  claim if succeeds {
    (old db).instruments.row(id) is some(was)
      and db.instruments.row(id) is some(now)
      and change.over(details_of(was)) == details_of(now)
  }

  claim db.instruments.differs_only_at((old db).instruments, id)

  // It only leaves its deck if its figures or its terms have changed, and never joins another.
  claim if (old db).instruments.row(id) is some(was) and db.instruments.row(id) is some(now) {
    now.deck_id == was.deck_id
      or (now.deck_id is none and (now.figures != was.figures or now.needs != was.needs))
  }

  saved = access.instrument(db, user, id, :update)
  details = change.over(Details {
    name: saved.name,
    description: saved.description,
    figures: saved.figures,
    needs: saved.needs,
  })

  Details { name, description, figures, needs } = details
  if name != saved.name { check_name(db, id, name) }
  edited = Instrument { ..saved, name, description, figures, needs }
  db.instruments.put(id, edited)
  if figures != saved.figures {
    history.record(edit db, edit tx, id, edited, :changed(saved.figures, figures))
  }

  if needs != saved.needs {
    history.record(edit db, edit tx, id, edited, :needs_changed(saved.needs, needs))
  }

  placing.recheck(edit db, edit tx, id, saved, edited)
  details
}

export mutation withdraw(user: User, edit db: State, edit tx: Tx, seen: Seen<lander.Instrument>) {
  claim if succeeds { db.instruments.row(seen.value.id) is none }
  claim db.instruments.differs_only_at((old db).instruments, seen.value.id)

  id = seen.value.id
  saved = access.instrument(db, user, id, :withdraw)
  seen.check_unchanged(overview.shown_instrument(db, user, id, saved))
  history.record(edit db, edit tx, id, saved, :withdrawn)
  placing.regroup(edit db, saved.deck_id, id)
  db.instruments.remove(id)
  _ = db.messages.remove_range(:under(id))
  deck_mail.queue_withdrawal(edit tx, saved)
}

fn check_name(db: State, id: Str, name: Str) {
  others = db.instruments.all().to_list().filter(((other, _)) => other != id)
  names.check(name, "instrument", others.map(((_, it)) => it.name))
}

spec fn details_of(saved: Instrument) -> Details {
  Details {
    name: saved.name,
    description: saved.description,
    figures: saved.figures,
    needs: saved.needs,
  }
}

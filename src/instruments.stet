// What a customer does with their instruments.
import calls { Edit, Seen }
import server/backend { Tx, User }
import ../share/lander { Details }
import ../share/names
import ./access
import ./deck_mail
import ./history
import ./overview
import ./placing
import ./state { Instrument, State }

export mutation add(user: User, edit db: State, edit tx: Tx, details: Details) -> Text {
  claim if succeeds {
    db.instruments.row(result) is some(saved) and is_saved_as_sent(saved, details, old db)
  }

  access.check_is_customer(user, tx)
  Details { name, description, figures, needs, apart_from } = without_withdrawn(db, details)
  id = tx.new_id()
  names.check_new(name, "instrument", db.instrument_names(except: id))
  instrument = Instrument { owner_id: user.id, name, description, figures, needs, apart_from }
  history.record(edit db, edit tx, history.subject(id, instrument), :entered)
  db.instruments.insert(id, instrument)
  id
}

export mutation update(
  user: User,
  edit db: State,
  edit tx: Tx,
  id: Text,
  change: Edit<Details>,
) -> Details {
  // What was typed is saved, even if it no longer fits, and no neighbor pays for that with their
  // place.
  claim if succeeds {
    (old db).instruments.row(id) is some(was)
      and db.instruments.row(id) is some(now)
      and is_saved_as_sent(was, change.stand_in().was, old db)
      and is_saved_as_sent(now, change.stand_in().now, old db)
  }

  claim db.instruments.differs_only_at((old db).instruments, id)

  // It only leaves its deck if its figures or its terms have changed, and never joins another.
  claim if (old db).instruments.row(id) is some(was) and db.instruments.row(id) is some(now) {
    now.deck_id == was.deck_id
      or (now.deck_id is none
        and (now.figures != was.figures
          or now.needs != was.needs
          or now.apart_from != was.apart_from))
  }

  // With the same figures, it stays just if its new terms are met there, and then nothing is
  // cleared.
  claim if succeeds
      and (old db).instruments.row(id) is some(was)
      and db.instruments.row(id) is some(now)
      and now.figures == was.figures {
    (if now.deck_id == was.deck_id { identical(db.decks, (old db).decks) })
      and if (old db).are_terms_met() and was.deck_id is some(deck_id) {
        (now.deck_id == deck_id) == (old db).meets_terms_on(deck_id, now)
      }
  }

  saved = access.instrument(db, user, id, :update)

  // A withdrawal may have shortened its list since the form was opened, which isn't a conflict.
  sent = change.stand_in()
  details = Edit.of(without_withdrawn(db, sent.was), without_withdrawn(db, sent.now)).over(Details {
    name: saved.name,
    description: saved.description,
    figures: saved.figures,
    needs: saved.needs,
    apart_from: saved.apart_from,
  })

  Details { name, description, figures, needs, apart_from } = details
  if name != saved.name {
    names.check_new(name, "instrument", db.instrument_names(except: id))
  }

  if apart_from.has(id) {
    fail calls.invalid("An instrument can't be kept apart from itself.", field: "apart_from")
  }

  edited = Instrument { ..saved, name, description, figures, needs, apart_from }
  db.instruments.put(id, edited)
  if figures != saved.figures {
    placing.follow_new_figures(edit db, edit tx, id, saved, edited)
  }

  record_new_terms(edit db, edit tx, id, saved, edited)
  placing.take_off_if_unfit(edit db, edit tx, id, saved, edited)
  details
}

fn record_new_terms(edit db: State, edit tx: Tx, id: Str, was: Instrument, now: Instrument) {
  subject = history.subject(id, now)
  if now.needs != was.needs {
    history.record(edit db, edit tx, subject, :needs_changed(was.needs, now.needs))
  }

  if now.apart_from != was.apart_from {
    added = names_of(db, now.apart_from.filter(it => not was.apart_from.has(it)))
    removed = names_of(db, was.apart_from.filter(it => not now.apart_from.has(it)))
    history.record(edit db, edit tx, subject, :list_changed(added, removed))
  }
}

fn names_of(db: State, ids: [Text]) -> List<Text> {
  ids.map(id => Text(db.instruments.get(id)?.name else panic("a listed instrument exists")))
}

export mutation withdraw(user: User, edit db: State, edit tx: Tx, seen: Seen<lander.Instrument>) {
  claim if succeeds { db.instruments.row(seen.value.id) is none }
  claim if succeeds { only_unlists(old db, db, seen.value.id) }

  id = seen.value.id
  saved = access.instrument(db, user, id, :withdraw)
  seen.check_unchanged(overview.shown_instrument(db, user, id, saved))
  placing.join_or_leave(edit db, edit tx, id, saved, :withdrawn)
  db.instruments.remove(id)
  unlist(edit db, id)
  _ = db.messages.remove_range(:under(id))
  deck_mail.queue_withdrawal(edit tx, saved)
}

fn unlist(edit db: State, gone: Text) {
  claim only_unlists(old db, db, gone)
  claim if (old db).instruments.row(gone) is none { db.instruments.row(gone) is none }

  listers = db.listers_of(gone)
  for at, lister in listers {
    invariant every id: Text {
      match ((old db).instruments.row(id), db.instruments.row(id)) {
        (some(was), some(now)) => if listers[..at].has(id) {
          is_unlisted(was, now, gone)
        } else {
          now == was
        }
        (was, now) => was is none and now is none
      }
    }

    _ = db.instruments.update(lister, it => it.apart_from.retain(other => other != gone))
  }
}

// This also puts the list in order, and drops any repeats.
fn without_withdrawn(db: State, details: Details) -> Details {
  claim result == Details { ..details, apart_from: result.apart_from }
  claim every id: Text {
    result.apart_from.has(id) == (details.apart_from.has(id) and db.instruments.row(id) is not none)
  }

  listed = Set.of(details.apart_from)
  Details { ..details, apart_from: db.instruments.all().keys().filter(id => listed.has(id)) }
}

// The list keeps just the instruments that `db` has.
spec fn is_saved_as_sent(saved: Instrument, sent: Details, db: State) -> Bool {
  saved.name == sent.name
    and saved.description == sent.description
    and saved.figures == sent.figures
    and saved.needs == sent.needs
    and every id: Text {
      saved.apart_from.has(id) == (sent.apart_from.has(id) and db.instruments.row(id) is not none)
    }
}

// Whether every other instrument is as it was, but for having this one dropped from its list.
spec fn only_unlists(before: State, after: State, gone: Text) -> Bool {
  every id: Text {
    id == gone or match (before.instruments.row(id), after.instruments.row(id)) {
      (some(was), some(now)) => is_unlisted(was, now, gone)
      (was, now) => was is none and now is none
    }
  }
}

spec fn is_unlisted(was: Instrument, now: Instrument, gone: Text) -> Bool {
  now == Instrument { ..was, apart_from: now.apart_from } and every id: Text {
    now.apart_from.has(id) == (was.apart_from.has(id) and id != gone)
  }
}

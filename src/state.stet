// What the server saves, and the rules that it follows. Rows are held in memory, and each change is
// synced to a log on disk before the reply is sent.
import unicode
import server/members
import server/private_rows { Private }
import server/saved_state
import server/store
import ../share/features { Features }
import ../share/figures { Figures, Mass }
import ../share/fit
import ../share/lander { Answer, Description, Happening, Name }
import ./deck_mail
import ./roles { Role }

part state/lookups, state/specs, proofs/state

// A form shows the message that follows each `where`.
pub type UserName = Text
  where not it.is_blank() and it.char_count() <= 100, "Enter a name of up to 100 characters."

pub data Instrument {
  owner_id: Text,
  name: Name,
  description: Description,
  figures: Figures,
  deck_id: Text? = none,
  needs: Features = Features {},
  apart_from: List<Text> = [],  // by id, in the order that they were entered
}

pub data InstrumentIndexes { name: store.Index<Text>, deck: store.Index<Text> }

pub InstrumentIndexes is store.Indexes<Text, Instrument> {
  fn add_keys(edit self, _id: Text, instrument: Instrument) {
    @name.add_unique(unicode.name_key(instrument.name))
    if instrument.deck_id is some(deck_id) { @deck.add(deck_id) }
  }
}

// `round` goes up whenever the group on the deck changes, even if it changes back.
pub data Deck {
  name: Name,
  mass_limit: Mass,
  round: Int = 0,
  answers: Map<Text, Answer> = Map(),  // by instrument id, for this round

  // The instruments whose concern a new round has cleared, and that haven't answered or left since.
  earlier_concerns: Set<Text> = Set(),
  features: Features = Features {},
}

// Whether this instrument has a concern here, from this round or an earlier one.
pub fn Deck.has_concern(self, id: Str) -> Bool {
  @answers.get(id) is some(:concerned) or @earlier_concerns.has(id)
}

// An event keeps the names that it was about, so that it still makes sense once they've gone.
pub data Event {
  at: Moment,
  actor_id: Text,
  what: Happening,
  instrument_id: Text?,  // none if it's just about a deck
  instrument_name: Text,
  deck_id: Text?,
  deck_name: Text,
  cleared: Int,  // how many of that deck's acceptances
}

// `concern` has the concerns that were raised, by instrument id.
pub data EventIndexes { about: store.Index<Text>, concern: store.Index<Text> }

pub EventIndexes is store.Indexes<Text, Event> {
  fn add_keys(edit self, _id: Text, event: Event) {
    if event.instrument_id is some(instrument_id) {
      @about.add(instrument_id)
      if event.what is :answered(:concerned) { @concern.add(instrument_id) }
    }

    if event.deck_id is some(deck_id) { @about.add(deck_id) }
  }
}

pub type MessageText = Text
  where not it.is_blank() and it.char_count() <= 2_000, "Write a message of up to 2,000 characters."

pub data Message {
  author_id: Text,
  text: MessageText,
  at: Moment,

  // Whether it was written on raising a concern. Earlier releases left this false.
  is_reason: Bool = false,
}

// These find a concern's reason without reading its thread. `reason` is by instrument id, and
// `written` is by that, the author and the time. An index isn't private, so neither has any text.
pub data MessageIndexes { reason: store.Index<Text>, written: store.Index<(Text, Text, Moment)> }

pub MessageIndexes is store.Indexes<(Text, Int), Private<Message>> {
  fn add_keys(edit self, key: (Text, Int), stored: Private<Message>) {
    Message { author_id, at, is_reason, .. } = stored.read_for_index(@written)
    @written.add((key.0, author_id, at))
    if is_reason { @reason.add(key.0) }
  }
}

pub type State {
  // By user id. Show these to others, and not email addresses.
  pub names: store.Table<Text, UserName> = store.Table(),
  pub instruments: store.Table<Text, Instrument, store.InMemory, InstrumentIndexes> = store.Table(),
  pub decks: store.Table<Text, Deck> = store.Table(),
  pub events: store.Table<Text, Event, store.InMemory, EventIndexes> = store.Table(),

  // By instrument id and position. A message's owner is the instrument's customer, whoever wrote
  // it.
  pub messages: store.Table<(Text, Int), Private<Message>, store.InMemory, MessageIndexes> =
    store.Table(),
}

pub State is store.Tables

pub const database = saved_state.Database<State>.new()

// Users sign in with an email address that they've shown is theirs. Their session is in a cookie.
pub const store_options: saved_state.Options = saved_state.Options {
  members: members.Options {
    token_transport: :cookie,
    names: :confirmed_emails,
    // So that an admin who leaves can be removed by another. Any admin can then demote or disable
    // the rest, so say that in your README.
    top_role: Role.admin.rank(),
  },
}

pub State is saved_state.Stored {
  keeps_members = true
  keeps_jobs = true
  staff_role = Role.engineer.rank()  // The lowest rank for an export that takes `Staff`.

  fn add_to_change(before: State, edit after: State, edit tx: saved_state.Tx) {
    deck_mail.queue(before, after, edit tx)
  }

  // This runs after every change, whichever mutation, job or sign-up made it. If a rule is broken,
  // nothing is saved. state.tests breaks each one on purpose.
  fn rules(before: State, after: State, edit tx: saved_state.Tx) {
    // A new table won't compile until it's listed here. Give it a rule, or write `name: _`.
    State { names, instruments, decks, events, messages } = after
    is_staff = tx.role >= Role.engineer.rank()

    only_own_name = names.all_changes(before.names, (member_id, _, _) => member_id == tx.user_id)
    tx.guard_rule("only staff can set someone else's name", only_own_name or is_staff)

    only_own_details = instruments.all_new_values(
      before.instruments,
      it => (it.owner_id, it.name, it.description, it.figures, it.needs),
      ((owner_id, _, _, _, _)) => owner_id == tx.user_id,
    )
      and instruments.all_changes(before.instruments, (_, was, now) => {
        was is none or now is none or was?.owner_id == now?.owner_id
      })

    kept_details =
      tx.keeps_rule("only its customer can enter or edit an instrument", only_own_details)
    proved require kept_details

    only_own_lists = instruments.all_changes(before.instruments, (_, was, now) => {
      (some(earlier), some(it)) = (was, now) else return true
      it.owner_id == tx.user_id
        or it.apart_from == earlier.apart_from
        or (it.apart_from.all(id => earlier.apart_from.has(id))
          and earlier.apart_from.all(id => it.apart_from.has(id) or not instruments.has(id)))
    })

    kept_lists = tx.keeps_rule("only its customer or a withdrawal changes a list", only_own_lists)
    proved require kept_lists

    only_own_rows = instruments.all_changes(before.instruments, (_, was, now) => {
      earlier = was else return true
      earlier.owner_id == tx.user_id or (now is some(it) and it.deck_id == earlier.deck_id)
    })

    kept_rows = tx.keeps_rule(
      "a customer can't move or withdraw another's instrument",
      only_own_rows or is_staff,
    )
    proved require kept_rows

    same_decks = decks.all_changes(before.decks, (_, was, now) => {
      was?.name == now?.name
        and was?.mass_limit == now?.mass_limit
        and was?.features == now?.features
    })

    kept_decks = tx.keeps_rule("only an engineer can set up a deck", same_decks or is_staff)
    proved require kept_decks

    none_placed = instruments.all_new_values(before.instruments, it => it.deck_id, id => id is none)
    kept_placing =
      tx.keeps_rule("only an engineer can put an instrument on a deck", none_placed or is_staff)
    proved require kept_placing

    only_own_answers = decks.all_changes(before.decks, (deck_id, was, now) => {
      deck = now else return true
      deck.answers.all((id, answer) => {
        (was is some(old_deck) and old_deck.answers.get(id) == answer)
          or (instruments.get(id) is some(it)
            and it.owner_id == tx.user_id
            and it.deck_id == deck_id)
      })
    })

    kept_answers = tx.keeps_rule("only its customer can answer for an instrument", only_own_answers)
    proved require kept_answers

    answers_stay = decks.all_changes(before.decks, (_, was, now) => {
      (some(old_deck), some(deck)) = (was, now) else return true
      (deck.round > old_deck.round and deck.answers.is_empty())
        or old_deck.answers.all((id, _) => deck.answers.has(id))
    })

    kept_staying = tx.keeps_rule("an answer is only erased by a new round", answers_stay)
    proved require kept_staying

    rounds_have_cause = decks.all_changes(before.decks, (id, was, now) => {
      (some(old_deck), some(deck)) = (was, now) else return true
      deck.round <= old_deck.round or has_gained(before, after, id) or has_gained(after, before, id)
    })

    kept_cause = tx.keeps_rule("only a changed group starts a new round", rounds_have_cause)
    proved require kept_cause

    // If a round came again, a screen from the first time could answer for the second.
    rounds_go_up = decks.all_changes(before.decks, (_, was, now) => {
      (some(old_deck), some(deck)) = (was, now) else return true
      deck.round >= old_deck.round
    })

    kept_rounds = tx.keeps_rule("a deck's round never goes back", rounds_go_up)
    proved require kept_rounds

    answers_cleared = instruments.all_changes(before.instruments, (_, was, now) => {
      (was?.figures == now?.figures and was?.deck_id == now?.deck_id)
        or (is_reopened(before, after, was?.deck_id) and is_reopened(before, after, now?.deck_id))
    })

    kept_clearing =
      tx.keeps_rule("new figures or companions clear a deck's answers", answers_cleared)
    proved require kept_clearing

    concerns_stay = decks.all_changes(before.decks, (deck_id, was, now) => {
      (some(old_deck), some(deck)) = (was, now) else return true
      before.instruments_on(deck_id).all(((id, it)) => {
        not old_deck.has_concern(id)
          or deck.has_concern(id)
          or (deck.answers.has(id) and it.owner_id == tx.user_id)
          or instruments.get(id)?.deck_id != deck_id
      })
    })

    kept_concerns =
      tx.keeps_rule("a concern stays until its customer answers again, or it leaves", concerns_stay)
    proved require kept_concerns

    none_made_up = decks.all_changes(before.decks, (_, was, now) => {
      deck = now else return true
      deck.earlier_concerns.all(id => was is some(old_deck) and old_deck.has_concern(id))
    })

    kept_raising = tx.keeps_rule("an earlier concern is one that was raised there", none_made_up)
    proved require kept_raising

    none_follow = instruments.all_changes(before.instruments, (id, was, now) => {
      was?.deck_id == now?.deck_id
        or not (has_concern_on(after, was?.deck_id, id) or has_concern_on(after, now?.deck_id, id))
    })

    kept_leaving = tx.keeps_rule("a concern ends when its instrument leaves the deck", none_follow)
    proved require kept_leaving

    // These three aren't invariants, since an earlier release let staff have instruments.
    staff_have_none = tx.members.new_roles()
      .all(it => it.role < Role.engineer.rank() or not after.has_instruments(it.id))
    tx.guard_rule("nobody who has an instrument is made staff", staff_have_none)

    none_entered = instruments.all_changes(before.instruments, (_, was, _) => was is not none)
    kept_entering = tx.keeps_rule(
      "staff can't enter an instrument",
      none_entered or not (is_staff or is_staff_by_now(tx)),
    )
    proved require kept_entering

    none_answered = decks.all_changes(before.decks, (_, was, now) => {
      deck = now else return true
      deck.answers.all((id, answer) => was is some(old_deck) and old_deck.answers.get(id) == answer)
    })

    kept_answering = tx.keeps_rule("staff can't answer", none_answered or not is_staff)
    proved require kept_answering

    kept_history = tx.keeps_rule(
      "the history is never rewritten",
      events.all_old_rows(before.events, _ => false),
    )
    proved require kept_history

    only_own_threads = messages.all_old_rows(before.messages, it => it.owner == tx.user_id)
      and messages.all_new_values(before.messages, it => it.owner, owner => owner == tx.user_id)
    tx.guard_rule("a customer can't touch another's messages", only_own_threads or is_staff)
    if not tx.skips_proof {
      proved require if before.are_messages_filed() { only_own_threads or is_staff }
    }
  }

  // These also hold of the rows that a new release starts with.
  fn invariants(before: State, after: State, edit checks: saved_state.Checks) {
    State { instruments, decks, messages, .. } = after

    groups_work = instruments.all_new_values(
      before.instruments,
      it => (it.deck_id, it.figures),
      ((deck_id, _)) => if deck_id is some(id) { after.deck_meets_limits(id) } else { true },
    )
    kept_groups = checks.keeps_rule("a deck's group is within every limit", groups_work)
    proved require kept_groups

    // A new deck needs no test, since the rule above covers whatever is put on it.
    decks_hold = decks.all_changes(before.decks, (id, was, now) => match now {
      some(deck) => was is none or was?.mass_limit == deck.mass_limit or after.deck_meets_limits(id)
      none => after.is_empty_deck(id)
    })

    kept_limits = checks.keeps_rule("a deck isn't weakened or removed under its load", decks_hold)
    proved require kept_limits

    terms_met = instruments.all_changes(before.instruments, (_, was, now) => {
      it = now else return true
      deck_id = it.deck_id else return true
      (was is some(earlier) and asks_nothing_new(earlier, it)) or after.deck_meets_terms(deck_id)
    })

    kept_terms = checks.keeps_rule("a deck's group has its terms met", terms_met)
    proved require kept_terms

    features_stay = decks.all_changes(before.decks, (id, was, now) => {
      was is none or was?.features == now?.features or after.deck_meets_terms(id)
    })

    kept_features =
      checks.keeps_rule("a deck keeps the features that are needed there", features_stay)
    proved require kept_features

    lists_are_real = instruments.all_changes(before.instruments, (id, _, now) => match now {
      some(it) => it.apart_from.all(other => other != id and instruments.has(other))
      none => after.listers_of(id).is_empty()
    })

    checks.guard_rule("a list names just other instruments that are still there", lists_are_real)

    // At a start, `before` is empty. The rules above then test every row, but in a way that a proof
    // can't follow.
    starts_valid = before.instruments.size() > 0 or after.broken_deck() is none
    checks.guard_rule("the saved decks are within every limit", starts_valid)

    // So every deck is within its limits after every change, even one that wasn't tested.
    proof limits_stay_met(before, after)
    proved require if before.are_limits_met() and checks.have_passed() { after.are_limits_met() }
    proved require if before.are_terms_met() and checks.have_passed() { after.are_terms_met() }

    are_filed = messages.all_changes(before.messages, ((id, _), _, now) => {
      now is none or now?.owner == instruments.get(id)?.owner_id
    })

    kept_filing = checks.keeps_rule("a message belongs to its instrument's customer", are_filed)
    proved require kept_filing

    none_left = instruments.all_changes(before.instruments, (id, was, now) => {
      was is none or was?.owner_id == now?.owner_id or messages.count_under(id) == 0
    })

    kept_deleting = checks.keeps_rule("an instrument's messages go with it", none_left)
    proved require kept_deleting
    proved require if before.are_messages_filed() and checks.have_passed() {
      after.are_messages_filed()
    }
  }
}

// `tx.role` is from when the request began, so it misses a promotion that has been saved since.
pub fn is_staff_by_now(tx: saved_state.Tx) -> Bool {
  tx.members.get(tx.user_id) is some(member) and member.role >= Role.engineer.rank()
}

fn asks_nothing_new(was: Instrument, now: Instrument) -> Bool {
  now.deck_id == was.deck_id
    and now.needs == was.needs
    and (now.apart_from == was.apart_from or now.apart_from.all(id => was.apart_from.has(id)))
}

fn has_concern_on(db: State, deck_id: Text?, id: Str) -> Bool {
  deck_id is some(key) and db.decks.get(key) is some(deck) and deck.has_concern(id)
}

// Whether this deck, if there is one, has begun a new round that nobody has answered.
fn is_reopened(before: State, after: State, deck_id: Text?) -> Bool {
  id = deck_id else return true
  deck = after.decks.get(id) else return true
  deck.answers.is_empty() and before.decks.get(id) is some(was) and deck.round > was.round
}

// Whether the deck has an instrument in `now` that it didn't have in `was`, with those figures.
fn has_gained(was: State, now: State, deck_id: Str) -> Bool {
  claim result != gains_nothing(was, now, deck_id)

  now.instruments_on(deck_id).any(((id, it)) => {
    earlier = was.instruments.get(id)
    earlier?.deck_id != deck_id or earlier?.figures != it.figures
  })
}

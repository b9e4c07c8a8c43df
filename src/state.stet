// What the server saves, and at the end, a list of the rules that every change has to pass. Rows
// are held in memory, and each change is synced to a log on disk before the reply is sent.
import unicode
import server/members
import server/private_rows { Private }
import server/saved_state
import server/store
import ../share/features { Features }
import ../share/figures { Figures, Mass }
import ../share/fit
import ../share/lander { Answer, Description, Happening }
import ../share/names { Name }
import ./deck_mail
import ./roles { Role }

part state/lookups, state/specs, proofs/state
part rules/limits, rules/terms, rules/ownership, rules/answers
part rules/concerns, rules/staff, rules/messages

// A form shows the message that follows each `where`.
pub type UserName = Text
  where not it.is_blank() and it.char_count() <= 100, "Enter a name of up to 100 characters."

pub data Instrument {
  owner_id: Text,
  name: Name,
  description: Description,
  figures: Figures,
  deck_id: Text? = none,
  needs: Features = Features {},
  apart_from: List<Text> = [],  // by id, in the order that they were entered
}

pub data InstrumentIndexes { name: store.Index<Text>, deck: store.Index<Text> }

pub InstrumentIndexes is store.Indexes<Text, Instrument> {
  fn add_keys(edit self, _id: Text, instrument: Instrument) {
    @name.add_unique(unicode.name_key(instrument.name))
    if instrument.deck_id is some(deck_id) { @deck.add(deck_id) }
  }
}

// `round` goes up whenever the group on the deck changes, even if it changes back.
pub data Deck {
  name: Name,
  mass_limit: Mass,
  round: Int = 0,
  answers: Map<Text, Answer> = Map(),  // by instrument id, for this round

  // The instruments whose concern a new round has cleared, and that haven't answered or left since.
  earlier_concerns: Set<Text> = Set(),
  features: Features = Features {},
}

// Whether this instrument has a concern here, from this round or an earlier one.
pub fn Deck.has_concern(self, id: Str) -> Bool {
  @answers.get(id) is some(:concerned) or @earlier_concerns.has(id)
}

// An event keeps the names that it was about, so that it still makes sense once they've gone.
pub data Event {
  at: Moment,
  actor_id: Text,
  what: Happening,
  instrument_id: Text?,  // none if it's just about a deck
  instrument_name: Text,
  deck_id: Text?,
  deck_name: Text,
  cleared: Int,  // how many of that deck's acceptances
}

// `concern` has the concerns that were raised, by instrument id.
pub data EventIndexes { about: store.Index<Text>, concern: store.Index<Text> }

pub EventIndexes is store.Indexes<Text, Event> {
  fn add_keys(edit self, _id: Text, event: Event) {
    if event.instrument_id is some(instrument_id) {
      @about.add(instrument_id)
      if event.what is :answered(:concerned) { @concern.add(instrument_id) }
    }

    if event.deck_id is some(deck_id) { @about.add(deck_id) }
  }
}

pub type MessageText = Text
  where not it.is_blank() and it.char_count() <= 2_000, "Write a message of up to 2,000 characters."

pub data Message {
  author_id: Text,
  text: MessageText,
  at: Moment,

  // Whether it was written on raising a concern. Earlier releases left this false.
  is_reason: Bool = false,
}

// These find a concern's reason without reading its thread. `reason` is by instrument id, and
// `written` is by that, the author and the time. An index isn't private, so neither has any text.
pub data MessageIndexes { reason: store.Index<Text>, written: store.Index<(Text, Text, Moment)> }

pub MessageIndexes is store.Indexes<(Text, Int), Private<Message>> {
  fn add_keys(edit self, key: (Text, Int), stored: Private<Message>) {
    Message { author_id, at, is_reason, .. } = stored.read_for_index(@written)
    @written.add((key.0, author_id, at))
    if is_reason { @reason.add(key.0) }
  }
}

pub type State {
  // By user id. Show these to others, and not email addresses.
  pub names: store.Table<Text, UserName> = store.Table(),
  pub instruments: store.Table<Text, Instrument, store.InMemory, InstrumentIndexes> = store.Table(),
  pub decks: store.Table<Text, Deck> = store.Table(),
  pub events: store.Table<Text, Event, store.InMemory, EventIndexes> = store.Table(),

  // By instrument id and position. A message's owner is the instrument's customer, whoever wrote
  // it.
  pub messages: store.Table<(Text, Int), Private<Message>, store.InMemory, MessageIndexes> =
    store.Table(),
}

pub State is store.Tables

pub const database = saved_state.Database<State>.new()

// Users sign in with an email address that they've shown is theirs. Their session is in a cookie.
pub const store_options: saved_state.Options = saved_state.Options {
  members: members.Options {
    token_transport: :cookie,
    names: :confirmed_emails,
    // So that an admin who leaves can be removed by another. Any admin can then demote or disable
    // the rest.
    top_role: Role.admin.rank(),
  },
}

pub State is saved_state.Stored {
  keeps_members = true
  keeps_jobs = true
  staff_role = Role.engineer.rank()  // The lowest rank for an export that takes `Staff`.

  fn add_to_change(before: State, edit after: State, edit tx: saved_state.Tx) {
    deck_mail.queue(before, after, edit tx)
  }

  // This runs after every change, whichever mutation or job made it. If a rule is broken, nothing
  // is saved. state.tests breaks them on purpose.
  fn rules(before: State, after: State, edit tx: saved_state.Tx) {
    // A new table won't compile until it's listed here, as a reminder to give it rules.
    State { names: _, instruments: _, decks: _, events: _, messages: _ } = after

    // rules/ownership.stet
    only_staff_rename_others(before, after, edit tx)
    only_its_customer_edits_an_instrument(before, after, edit tx)
    only_its_customer_changes_a_list(before, after, edit tx)
    customers_leave_others_in_place(before, after, edit tx)
    only_staff_set_up_decks(before, after, edit tx)
    only_staff_place_instruments(before, after, edit tx)

    // rules/answers.stet
    only_its_customer_answers(before, after, edit tx)
    staff_never_answer(before, after, edit tx)
    only_a_new_round_erases_answers(before, after, edit tx)
    only_a_changed_group_starts_a_round(before, after, edit tx)
    rounds_never_go_back(before, after, edit tx)
    a_changed_group_clears_its_answers(before, after, edit tx)

    // rules/concerns.stet
    concerns_outlast_rounds(before, after, edit tx)
    earlier_concerns_were_raised(before, after, edit tx)
    concerns_end_on_leaving(before, after, edit tx)

    // rules/staff.stet
    no_owner_is_made_staff(after, edit tx)
    staff_never_enter_instruments(before, after, edit tx)

    // rules/messages.stet
    customers_leave_others_messages_alone(before, after, edit tx)

    // This one stays here. Only with a `proved require` of its own does this function pass those
    // of the rules above on to each mutation.
    is_history_intact = after.events.all_old_rows(before.events, _ => false)
    kept = tx.keeps_rule("the history is never rewritten", is_history_intact)
    proved require kept
  }

  // These also hold of the rows that a new release starts with.
  fn invariants(before: State, after: State, edit checks: saved_state.Checks) {
    // rules/limits.stet
    new_groups_are_within_limits(before, after, edit checks)
    decks_keep_carrying_their_loads(before, after, edit checks)

    // rules/terms.stet
    new_terms_are_met(before, after, edit checks)
    needed_features_stay(before, after, edit checks)
    lists_name_real_instruments(before, after, edit checks)
    saved_decks_work_at_a_start(before, after, edit checks)

    // rules/messages.stet
    messages_belong_to_the_customer(before, after, edit checks)
    messages_go_with_their_instrument(before, after, edit checks)

    // Those test just what has changed, which is enough to keep these true of every row.
    proof limits_stay_met(before, after)
    proved require if before.are_limits_met() and checks.have_passed() { after.are_limits_met() }
    proved require if before.are_terms_met() and checks.have_passed() { after.are_terms_met() }
    proved require if before.are_messages_filed() and checks.have_passed() {
      after.are_messages_filed()
    }
  }
}

// What the server saves, and the rules that it follows. Rows are held in memory, and each change is
// synced to a log on disk before the reply is sent.
import unicode
import server/members
import server/saved_state
import server/store
import ../share/figures { Figures, Mass }
import ../share/lander { Description, Name }
import ./roles { Role }

// A form shows the message that follows each `where`.
pub type UserName = Text
  where not it.is_blank() and it.char_count() <= 100, "Enter a name of up to 100 characters."

pub data Instrument { owner_id: Text, name: Name, description: Description, figures: Figures }

pub data InstrumentIndexes { name: store.Index<Text> }

pub InstrumentIndexes is store.Indexes<Text, Instrument> {
  fn add_keys(edit self, _id: Text, instrument: Instrument) {
    @name.add_unique(unicode.name_key(instrument.name))
  }
}

pub data Deck { name: Name, mass_limit: Mass }

pub type State {
  // By user id. Show these to others, and not email addresses.
  pub names: store.Table<Text, UserName> = store.Table(),
  pub instruments: store.Table<Text, Instrument, store.InMemory, InstrumentIndexes> = store.Table(),
  pub decks: store.Table<Text, Deck> = store.Table(),
}

pub State is store.Tables

pub const database = saved_state.Database<State>.new()

// Users sign in with an email address that they've shown is theirs. Their session is in a cookie.
pub const store_options: saved_state.Options = saved_state.Options {
  members: members.Options {
    token_transport: :cookie,
    names: :confirmed_emails,
    // So that an admin who leaves can be removed by another. Any admin can then demote or disable
    // the rest, so say that in your README.
    top_role: Role.admin.rank(),
  },
}

pub State is saved_state.Stored {
  keeps_members = true
  keeps_jobs = true
  staff_role = Role.engineer.rank()  // The lowest rank for an export that takes `Staff`.

  // This runs after every change, whichever mutation, job or sign-up made it. If a rule is broken,
  // nothing is saved. state.tests breaks each one on purpose.
  fn rules(before: State, after: State, edit tx: saved_state.Tx) {
    // A new table won't compile until it's listed here. Give it a rule, or write `name: _`.
    State { names, instruments, decks } = after
    is_staff = tx.role >= Role.engineer.rank()

    only_own_name = names.all_changes(before.names, (member_id, _, _) => member_id == tx.user_id)
    tx.guard_rule("only staff can set someone else's name", only_own_name or is_staff)

    only_own_details = instruments.all_new_values(
      before.instruments,
      it => (it.owner_id, it.name, it.description, it.figures),
      ((owner_id, _, _, _)) => owner_id == tx.user_id,
    )
      and instruments.all_changes(before.instruments, (_, was, now) => {
        was is none or now is none or was?.owner_id == now?.owner_id
      })

    kept_details =
      tx.keeps_rule("only its customer can enter or edit an instrument", only_own_details)
    proved require kept_details

    same_decks = decks.all_changes(before.decks, (_, was, now) => {
      was?.name == now?.name and was?.mass_limit == now?.mass_limit
    })

    kept_decks = tx.keeps_rule("only an engineer can set up a deck", same_decks or is_staff)
    proved require kept_decks
  }
}

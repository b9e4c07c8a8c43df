// The lander as the page is shown it. The saved types are in src/state.stet.
import ./features { Features }
import ./figures { Figures, Mass, mass_unit, plain }
import ./fit { Problem }
import ./names { Name }

pub type Description = Text where it.char_count() <= 300, "Keep this to 300 characters."

// What a customer enters about an instrument.
pub data Details {
  name: Name,
  description: Description,
  figures: Figures,
  needs: Features = Features {},
  apart_from: List<Text> = [],  // the ids of the instruments that it mustn't share a deck with
}

// What a customer has said of their instrument's companions.
pub type Answer = accepted | concerned

// Something that the history records of an instrument, or of a deck.
pub type Happening =
  | entered
  | changed(was: Figures, now: Figures)
  | placed
  | taken_off
  | stopped_fitting
  | answered(Answer)
  | withdrawn
  | features_changed(was: Features, now: Features)
  | needs_changed(was: Features, now: Features)
  | list_changed(added: List<Text>, removed: List<Text>)  // by name
  | ruled_out                                             // of its deck, by its own new terms

pub data Instrument {
  key id: Text,
  name: Name,
  description: Description = "",
  figures: Figures,
  needs: Features = Features {},
  apart_from: List<Text> = [],
  customer: Text = "",
  is_mine: Bool = false,
  deck_id: Text? = none,
  answer: Answer? = none,
  has_earlier_concern: Bool = false,  // from before its deck last changed, with no answer since
}

pub fn Instrument.has_concern(self) -> Bool { @answer is some(:concerned) or @has_earlier_concern }

pub fn Instrument.details(self) -> Details {
  Details {
    name: @name,
    description: @description,
    figures: @figures,
    needs: @needs,
    apart_from: @apart_from,
  }
}

// What an engineer enters about a deck.
pub data DeckDetails { name: Name, mass_limit: Mass, features: Features = Features {} }

// `round` goes up whenever the group on the deck changes.
pub data Deck {
  key id: Text,
  name: Name,
  mass_limit: Mass,
  features: Features = Features {},
  round: Int = 0,
}

pub fn Deck.details(self) -> DeckDetails {
  DeckDetails { name: @name, mass_limit: @mass_limit, features: @features }
}

pub data Lander { decks: List<Deck>, instruments: List<Instrument> }

pub fn Lander.instrument(self, id: Str) -> Instrument? {
  @instruments.first_where(it => it.id == id)
}

// Those of these that haven't been withdrawn.
pub fn Lander.with_ids(self, ids: [Text]) -> List<Instrument> {
  @instruments.filter(it => ids.has(it.id))
}

pub fn Lander.unplaced(self) -> List<Instrument> { @instruments.filter(it => it.deck_id is none) }

pub fn Lander.acceptances(self) -> Int { @instruments.count(it => it.answer is some(:accepted)) }

// A deck, and the instruments on it.
pub data Group { deck: Deck, instruments: List<Instrument> }

pub fn Lander.groups(self) -> List<Group> {
  claim result.map(it => it.deck) == @decks
  claim every group in result {
    group.instruments == @instruments.filter(it => it.deck_id == group.deck.id)
  }

  @decks.map(deck => Group { deck, instruments: @instruments.filter(it => it.deck_id == deck.id) })
}

pub fn Lander.group(self, deck_id: Str) -> Group? {
  @groups().first_where(it => it.deck.id == deck_id)
}

pub fn Lander.group_of(self, instrument: Instrument) -> Group? { @group(try instrument.deck_id) }

pub fn Group.figures(self) -> List<Figures> { @instruments.map(it => it.figures) }

pub fn Group.acceptances(self) -> Int { @instruments.count(it => it.answer is some(:accepted)) }

pub fn Group.is_agreed(self) -> Bool {
  claim result
    == (@instruments.size > 0 and every it in @instruments { it.answer is some(:accepted) })

  not @instruments.is_empty() and @acceptances() == @instruments.size
}

// What a customer was looking at when they answered. The round stands for the companions and all
// their figures.
pub data Question { instrument_id: Text, deck_id: Text, round: Int, answer: Answer? }

pub fn Group.question_for(self, instrument: Instrument) -> Question {
  Question {
    instrument_id: instrument.id,
    deck_id: @deck.id,
    round: @deck.round,
    answer: instrument.answer,
  }
}

pub type Cause = heat | noise | mass | needs | listed

// A problem in words.
pub data Reason { kind: Cause, text: Text }

// An instrument's terms are what it asks beyond its figures: that its deck has all that it needs,
// and nothing that it lists.
pub spec fn meets_terms(deck: Deck, aboard: [Instrument]) -> Bool {
  every it in aboard {
    features.suits(deck.features, it.needs)
      and every other in aboard { not it.apart_from.has(other.id) }
  }
}

pub fn Group.problems(self) -> List<Reason> {
  claim result.is_empty()
    == (fit.is_within_limits(@instruments.map(it => it.figures), @deck.mass_limit)
      and meets_terms(@deck, @instruments))
  claim result.size
    == fit.problems(@figures(), @deck.mass_limit).size + @unmet_needs().size + @unmet_lists().size

  fit.problems(@figures(), @deck.mass_limit).map(problem => explain(problem, @instruments))
    + @unmet_needs()
    + @unmet_lists()
}

fn Group.unmet_needs(self) -> List<Reason> {
  @instruments.flat_map(it => it.needs.missing_from(@deck.features).map(feature => Reason {
    kind: :needs,
    text: "{it.name} needs {feature.label}, which this deck lacks.",
  }))
}

// There's a reason for each side that asked.
fn Group.unmet_lists(self) -> List<Reason> {
  claim result.is_empty() == every it in @instruments {
    every other in @instruments { not it.apart_from.has(other.id) }
  }

  @instruments.flat_map(it => {
    @instruments
      .filter(other => it.apart_from.has(other.id))
      .map(other => explain_listing(it, other))
  })
}

pub fn explain_listing(lister: Instrument, listed: Instrument) -> Reason {
  Reason { kind: :listed, text: "{lister.name} must be kept apart from {listed.name}." }
}

pub fn explain(problem: Problem, instruments: [Instrument]) -> Reason {
  match problem {
    :too_heavy(mass, limit) => Reason {
      kind: :mass,
      text: "The deck would carry {plain(mass)} {mass_unit}, and its limit is {plain(limit)}.",
    }
    :disturbed(at, kind, gets) => {
      (name, tolerance) = (instruments[at].name, instruments[at].figures.tolerance(kind))
      Reason {
        kind: if kind is :heat { :heat } else { :noise },
        text: "{name} would get {plain(gets)} {kind.unit} of {kind.name}, and tolerates {plain(tolerance)}.",
      }
    }
  }
}

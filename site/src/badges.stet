// How far an instrument or a deck is from being agreed.
import ../../share/figures { mass_unit, plain }
import ../../share/lander { Group, Instrument }

pub table Standing | label: Str        | tone: Literal {
  unplaced         | "No deck yet"     | ""
  waiting          | "Not answered"    | "warning"
  concerned        | "Has a concern"   | "danger"
  earlier_concern  | "Earlier concern" | "danger"
  accepted         | "Accepted"        | "success"
}

pub fn standing(instrument: Instrument) -> Standing {
  match instrument.answer {
    some(:accepted) => :accepted
    some(:concerned) => :concerned
    none if instrument.has_earlier_concern => :earlier_concern
    none => if instrument.deck_id is none { :unplaced } else { :waiting }
  }
}

pub view InstrumentBadge(instrument: Instrument) {
  current = standing(instrument)

  <span class="badge {current.tone}">{current.label}</span>
}

pub view DeckBadge(group: Group) {
  if group.instruments.is_empty() {
    <span class="badge">"Empty"</span>
  } else if group.is_agreed() {
    <span class="badge success">"Agreed"</span>
  } else {
    <span class="badge warning">"{group.acceptances()} of {group.instruments.size} accepted"</span>
  }
}

// A link to an instrument, with its customer under it.
pub view InstrumentName(instrument: Instrument) {
  <div class="named">
    <a href="/instruments/{instrument.id}">{instrument.name}</a>
    <small class="muted">
      if instrument.is_mine { "Yours" } else { "{instrument.customer}" }
      " · {plain(instrument.figures.mass)} {mass_unit}"
    </small>
  </div>
}

// How far an instrument or a deck is from being agreed.
import ../../share/figures { mass_unit, plain }
import ../../share/lander { Group, Instrument }
import ../../share/standings { standing }

pub view InstrumentBadge(instrument: Instrument) {
  current = standing(instrument)

  <span class="badge {current.tone}">{current.label}</span>
}

pub view DeckBadge(group: Group) {
  if group.instruments.is_empty() {
    <span class="badge">"Empty"</span>
  } else if group.is_agreed() {
    <span class="badge success">"Agreed"</span>
  } else {
    <span class="badge warning">"{group.acceptances()} of {group.instruments.size} accepted"</span>
  }
}

// A link to an instrument, with its customer under it.
pub view InstrumentName(instrument: Instrument) {
  <div class="named">
    <a href="/instruments/{instrument.id}">{instrument.name}</a>
    <small class="muted">
      if instrument.is_mine { "Yours" } else { "{instrument.customer}" }
      " · {plain(instrument.figures.mass)} {mass_unit}"
    </small>
  </div>
}

// The lander from the side. Decks and instruments share one scale, so a deck is as wide as its mass
// limit, and an instrument as wide as its mass.
import ../../share/figures { Amount, mass_unit, plain }
import ../../share/fit
import ../../share/lander { Group, Instrument }
import ../../share/standings { Standing, standing }
import ./meters { fraction }

pub view LanderDrawing(groups: [Group]) {
  widest: Amount = groups.map(it => Amount(it.deck.mass_limit)).max() else 1

  <Moonscape>
    for group in groups key group.deck.id { <Shelf group={group} widest={widest}/> }
  </Moonscape>
  if not groups.is_empty() {
    <div class="row legend">
      for shown in [
        Standing.accepted,
        Standing.waiting,
        Standing.concerned,
        Standing.earlier_concern,
      ] {
        <span><i class="{shown.name}"></i>{shown.label}</span>
      }
      <span class="end">"Width shows mass"</span>
    </div>
  }
}

view Shelf(group: Group, widest: Amount) {
  (deck, load) = (group.deck, fit.total_mass(group.figures()))

  <ul class="flags" aria-hidden="true">
    for flag in flags(group, widest) key flag.instrument.id {
      <li
        class.if-narrow={holds_name(flag.instrument, widest, wide)}
        class.turned={flag.is_turned}
        style.--inset="{100.0 * flag.inset}%"
      >
        <a
          class="flag {standing(flag.instrument).name}"
          href="/instruments/{flag.instrument.id}"
          tabindex="-1"
        >
          {flag.instrument.name}
        </a>
      </li>
    }
  </ul>
  <div class="shelf" style.width="{100.0 * fraction(deck.mass_limit, widest)}%">
    for instrument in group.instruments {
      current = standing(instrument)
      label = "{instrument.name}, {plain(instrument.figures.mass)} {mass_unit}: {current.label}"
      <a
        class="crate {current.name}"
        href="/instruments/{instrument.id}"
        aria-label={label}
        data-tip="{label}"
        style.width="{100.0 * fraction(instrument.figures.mass, deck.mass_limit)}%"
      >
        if holds_name(instrument, widest, wide) {
          <span class.if-wide={not holds_name(instrument, widest, narrow)}>{instrument.name}</span>
        }
      </a>
    }
  </div>
  <a class="plate" href="/decks/{deck.id}">
    <b>{deck.name}</b>" · {plain(load)} of {plain(deck.mass_limit)} {mass_unit}"
  </a>
}

// About how many letters fit across the drawing on a phone, and where the style sheet calls it
// wide.
const narrow = 36.0
const wide = 72.0

// A crate has two lines, and shouldn't break a word. One letter's room goes on padding.
fn holds_name(instrument: Instrument, widest: Amount, letters_across: F64) -> Bool {
  room = letters_across * fraction(instrument.figures.mass, widest) - 1.0
  F64(instrument.name.char_count()) <= 2.0 * room
    and instrument.name.words().all(word => F64(word.char_count()) <= room)
}

// A name on a pole that stands on its crate. `inset` is the pole's distance from the nearer side,
// as a fraction of the drawing. The name points away from that side, so it has at least half the
// width.
data Flag { instrument: Instrument, inset: F64, is_turned: Bool }

// Gives the highest first. Those are the outermost, so that poles seldom pass behind names.
fn flags(group: Group, widest: Amount) -> List<Flag> {
  var found = List<Flag>(), edge = (1.0 - fraction(group.deck.mass_limit, widest)) / 2.0
  for instrument in group.instruments {
    width = fraction(instrument.figures.mass, widest)
    middle = edge + width / 2.0
    edge += width
    if holds_name(instrument, widest, narrow) { continue }
    found.push(Flag { instrument, inset: min(middle, 1.0 - middle), is_turned: middle > 0.5 })
  }

  found.sort_with((a, b) => a.inset < b.inset)
  found
}

// The sky, the ground and the lander's body. The children are stacked on its mast.
pub view Moonscape(children: view()) {
  <div class="moonscape">
    <span class="earth"></span>
    <svg class="dish" viewBox="0 0 60 40" aria-hidden="true">
      <path d="M30 40V22M30 18 40 5" stroke="#aab3cc" stroke-width="2"/>
      <path d="M17 6a17 17 0 0 0 27 20z" fill="#dfe4f2"/>
    </svg>
    <div class="mast">children()</div>
    <svg class="body" viewBox="0 0 320 110" aria-hidden="true">
      <ellipse cx="160" cy="102" rx="150" ry="7" fill="#0004"/>
      <path
        d="M108 14 42 98M116 50 62 72M212 14l66 84M204 50l54 22"
        stroke="#c9d0e3"
        stroke-width="4"
      />
      <path d="M26 100h32M262 100h32" stroke="#c9d0e3" stroke-width="5" stroke-linecap="round"/>
      <path d="M148 54h24l10 24h-44z" fill="#3b4260"/>
      <path d="M112 0h96l14 16-14 40h-96L98 16z" fill="#d9a63c"/>
      <path d="M138 0h44l5 16-5 40h-44l-5-40z" fill="#f0c766"/>
      <path d="M98 16h124" stroke="#a97a22"/>
    </svg>
  </div>
}

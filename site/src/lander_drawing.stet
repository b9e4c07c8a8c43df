// The lander from the side. Decks and instruments share one scale, so a deck is as wide as its mass
// limit, and an instrument as wide as its mass.
import ../../share/figures { Amount, mass_unit, plain }
import ../../share/fit
import ../../share/lander { Group }
import ./badges { Standing, standing }
import ./meters { fraction }

pub view LanderDrawing(groups: [Group]) {
  widest: Amount = groups.map(it => Amount(it.deck.mass_limit)).max() else 1

  <Moonscape>
    for group in groups key group.deck.id { <Shelf group={group} widest={widest}/> }
  </Moonscape>
  if not groups.is_empty() {
    <div class="row legend">
      for shown in [
        Standing.accepted,
        Standing.waiting,
        Standing.concerned,
        Standing.earlier_concern,
      ] {
        <span><i class="{shown.name}"></i>{shown.label}</span>
      }
      <span class="end">"Width shows mass"</span>
    </div>
  }
}

view Shelf(group: Group, widest: Amount) {
  (deck, load) = (group.deck, fit.total_mass(group.figures()))

  <div class="shelf" style.width="{100.0 * fraction(deck.mass_limit, widest)}%">
    for instrument in group.instruments {
      current = standing(instrument)
      label = "{instrument.name}, {plain(instrument.figures.mass)} {mass_unit}: {current.label}"
      <a
        class="crate {current.name}"
        href="/instruments/{instrument.id}"
        aria-label={label}
        data-tip="{label}"
        style.width="{100.0 * fraction(instrument.figures.mass, deck.mass_limit)}%"
      >
        // A sliver has no room for its name, which is still in its tooltip.
        if fraction(instrument.figures.mass, widest) > 0.05 { <span>{instrument.name}</span> }
      </a>
    }
  </div>
  <a class="plate" href="/decks/{deck.id}">
    <b>{deck.name}</b>" · {plain(load)} of {plain(deck.mass_limit)} {mass_unit}"
  </a>
}

// The sky, the ground and the lander's body. The children are stacked on its mast.
pub view Moonscape(children: view()) {
  <div class="moonscape">
    <span class="earth"></span>
    <svg class="dish" viewBox="0 0 60 40" aria-hidden="true">
      <path d="M30 40V22M30 18 40 5" stroke="#aab3cc" stroke-width="2"/>
      <path d="M17 6a17 17 0 0 0 27 20z" fill="#dfe4f2"/>
    </svg>
    <div class="mast">children()</div>
    <svg class="body" viewBox="0 0 320 110" aria-hidden="true">
      <ellipse cx="160" cy="102" rx="150" ry="7" fill="#0004"/>
      <path
        d="M108 14 42 98M116 50 62 72M212 14l66 84M204 50l54 22"
        stroke="#c9d0e3"
        stroke-width="4"
      />
      <path d="M26 100h32M262 100h32" stroke="#c9d0e3" stroke-width="5" stroke-linecap="round"/>
      <path d="M148 54h24l10 24h-44z" fill="#3b4260"/>
      <path d="M112 0h96l14 16-14 40h-96L98 16z" fill="#d9a63c"/>
      <path d="M138 0h44l5 16-5 40h-44l-5-40z" fill="#f0c766"/>
      <path d="M98 16h124" stroke="#a97a22"/>
    </svg>
  </div>
}

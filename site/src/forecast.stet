// What saving an instrument's form would do, worked out as it's typed.
import ../../share/lander { Group, Instrument, Lander }
import ../../share/matching
import ./reasons { Reasons }
import ./wording { in_words }

// `saved` is none for a new instrument, and `typed` is none until all five figures are valid.
pub view Forecast(lander: Lander, saved: read Instrument?, typed: Instrument?) {
  <aside class="stack forecast" aria-live="polite">
    <h2>"With these figures"</h2>
    if typed is some(edited) {
      others = lander.instruments.filter(it => saved?.id != it.id)
      possible = others.filter(it => matching.reasons_apart(edited, it, lander.decks).is_empty())
      <p>
        <b>"It could share with {possible.size} of {others.size}. "</b>
        if not possible.is_empty() { "{in_words(possible.map(it => Text(it.name)))}." }
      </p>
      if saved is some(instrument) and lander.group_of(instrument) is some(group) {
        <EffectOnDeck group={group} saved={instrument} edited={edited}/>
      }
    } else {
      <p class="muted">"Fill in all five to see whom it could share with."</p>
    }
  </aside>
}

view EffectOnDeck(group: Group, saved: Instrument, edited: Instrument) {
  reasons = matching.with_instrument(group, edited).problems()

  if not reasons.is_empty() {
    <p class="alert danger">
      "Saving takes it off {group.deck.name}, and clears every acceptance there."
    </p>
    <Reasons reasons={reasons}/>
  } else if edited.figures == saved.figures {
    <p class="muted">
      "The figures haven't changed, so the acceptances on {group.deck.name} stand."
    </p>
  } else {
    <p class="alert warning">
      "It still fits on {group.deck.name}. Saving clears every acceptance there."
    </p>
  }
}

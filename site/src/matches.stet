// Whom an instrument could share with, where it could go, and what rules out the rest.
import ../../share/lander { Deck, Group, Instrument, Lander, Reason }
import ../../share/matching
import ./badges { InstrumentName }
import ./meters { ExposureMeter }
import ./reasons { Reasons }

data Match { other: Instrument, reasons: List<Reason> }

pub view Matches(lander: Lander, instrument: Instrument) {
  live matches = lander.instruments
    .filter(it => it.id != instrument.id)
    .map(other => Match { other, reasons: matching.reasons_apart(instrument, other, lander.decks) })
  live possible = @matches.filter(it => it.reasons.is_empty())
  live ruled_out = @matches.filter(it => not it.reasons.is_empty())
  live suiting = matching.decks_that_suit(instrument, lander.decks)

  <div class="stack">
    <hgroup>
      <h2>"Could share with {@possible.size} of {@matches.size}"</h2>
      <p>"Each of these works as a pair. Several together may still add up to too much."</p>
    </hgroup>
    if matching.is_suited_by_none(instrument, lander.decks) {
      <p class="empty">"No deck has all that it needs."</p>
    } else if is_too_heavy(instrument, lander.decks) {
      <p class="empty">"It's too heavy for every deck, even by itself."</p>
    } else if is_too_heavy(instrument, @suiting) {
      <p class="empty">"It's too heavy for every deck that suits it, even by itself."</p>
    } else if @matches.is_empty() {
      <p class="empty">"No other instrument has been entered yet."</p>
    } else if @possible.is_empty() {
      <p class="empty">"It would need a deck to itself."</p>
    }
    <ul class="possible">
      for found in @possible key found.other.id {
        <li><InstrumentName instrument={found.other}/></li>
      }
    </ul>
    if not @ruled_out.is_empty() {
      <h2>"What rules out the rest"</h2>
      <ul class="ruled-out">
        for found in @ruled_out key found.other.id {
          <li><InstrumentName instrument={found.other}/><Reasons reasons={found.reasons}/></li>
        }
      </ul>
    }
  </div>
}

fn is_too_heavy(instrument: Instrument, decks: [Deck]) -> Bool {
  not decks.is_empty() and decks.all(deck => instrument.figures.mass > deck.mass_limit)
}

pub view DeckChoices(lander: Lander, instrument: Instrument) {
  <div class="stack">
    <hgroup>
      <h2>"Where it fits"</h2>
      <p>"With everything that's on each deck now."</p>
    </hgroup>
    if lander.decks.is_empty() { <p class="empty">"No deck has been set up yet."</p> }
    for group in lander.groups().sorted_by(it => instrument.deck_id != it.deck.id)
        key group.deck.id {
      <DeckChoice group={matching.with_instrument(group, instrument)} instrument={instrument}/>
    }
  </div>
}

view DeckChoice(group: Group, instrument: Instrument) {
  reasons = group.problems()

  <div class="card stack deck-choice">
    <div class="row">
      <a href="/decks/{group.deck.id}">{group.deck.name}</a>
      if instrument.deck_id == group.deck.id {
        <span class="badge primary end">"Its deck"</span>
      } else if reasons.is_empty() {
        <span class="badge success end">"Would fit"</span>
      } else {
        <span class="badge end">"Wouldn't fit"</span>
      }
    </div>
    if reasons.is_empty() {
      <ExposureMeter group={group} id={instrument.id} kind={:heat}/>
      <ExposureMeter group={group} id={instrument.id} kind={:noise}/>
    } else {
      <Reasons reasons={reasons}/>
    }
  </div>
}

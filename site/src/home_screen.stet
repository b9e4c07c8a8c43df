// The whole lander at a glance, and whatever is waiting for this person.
import icons { Icon }
import widgets/relative_time { RelativeTime }
import ../../share/lander { Group, Instrument, Lander }
import ../../share/matching
import ../../src/account
import ../../src/messages { Latest }
import ../../src/overview
import ./badges { DeckBadge, InstrumentBadge, InstrumentName }
import ./history_list { HistoryList }
import ./lander_drawing { LanderDrawing }
import ./layout { Shell }
import ./terms { DeckFeatures }

view HomeScreen() at "/" in Shell {
  live lander = await Server.overview.get()
  live is_staff = await Server.account.is_staff()
  live threads = await Server.messages.latest()
  live of_disabled = await Server.overview.of_disabled_customers()

  <header>
    <hgroup><h1>"The lander"</h1><p>{summary(@lander)}</p></hgroup>
    if @is_staff {
      <a class="button primary" href="/planner"><Icon name={icons.layers}/>"Plan the decks"</a>
    } else {
      <a
        class="button"
        class.primary={not @lander.instruments.any(it => it.is_mine)}
        href="/instruments/new"
      >
        <Icon name={icons.plus}/>"Add an instrument"
      </a>
    }
  </header>
  for instrument in @lander.instruments
      if instrument.is_mine and instrument.answer is none and not @is_staff {
    group = @lander.group_of(instrument) else continue
    <div class="card callout row spread">
      <p><b>{instrument.name}</b>" is proposed for {group.deck.name}, and needs your answer."</p>
      <a
        class="button primary"
        href="/decks/{group.deck.id}"
        aria-label="Review for {instrument.name}"
      >
        "Review"
      </a>
    </div>
  }
  <div class="with-aside">
    <div class="stack">
      <LanderDrawing groups={@lander.groups()}/>
      <div class="deck-cards">
        for group in @lander.groups() key group.deck.id { <DeckCard group={group}/> }
      </div>
    </div>
    <aside class="stack">
      if @is_staff {
        <NeedsAttention lander={@lander} of_disabled={@of_disabled}/>
      } else {
        <YourInstruments lander={@lander}/>
      }
      if not @threads.is_empty() { <LatestMessages threads={@threads}/> }
      <h2>"Lately"</h2>
      <HistoryList about={none}/>
    </aside>
  </div>
}

fn summary(lander: Lander) -> Text {
  if lander.decks.is_empty() { return "No deck has been set up yet." }
  placed = lander.instruments.count(it => it.deck_id is not none)
  in_use = lander.groups().filter(it => not it.instruments.is_empty())
  agreed = in_use.count(it => it.is_agreed())
  "{placed} of {lander.instruments.size.with_noun("instrument", "instruments")} placed"
    + " · {agreed} of {in_use.size.with_noun("group", "groups")} agreed"
}

view DeckCard(group: Group) {
  <div class="card stack">
    <div class="row spread">
      <h2><a href="/decks/{group.deck.id}">{group.deck.name}</a></h2>
      <DeckBadge group={group}/>
    </div>
    <DeckFeatures features={group.deck.features}/>
    <InstrumentList instruments={group.instruments} empty="Nothing has been proposed yet."/>
  </div>
}

view YourInstruments(lander: Lander) {
  <h2>"Your instruments"</h2>
  <InstrumentList
    instruments={lander.instruments.filter(it => it.is_mine)}
    empty="Add one to see whom it could share a deck with."
  />
}

// `of_disabled` has the ids of the instruments whose customers are disabled.
view NeedsAttention(lander: Lander, of_disabled: [Text]) {
  concerned = lander.instruments.filter(it => it.has_concern())
  stranded = lander.instruments.filter(it => {
    of_disabled.has(it.id) and it.deck_id is not none and it.answer is not some(:accepted)
  })

  <h2>"Needs an engineer"</h2>
  <InstrumentList
    instruments={concerned + stranded.filter(it => not it.has_concern()) + lander.unplaced()}
    stranded={stranded}
    unsuited={lander.unplaced().filter(it => matching.is_suited_by_none(it, lander.decks))}
    empty="Nobody is waiting for a deck, or has a concern."
  />
}

view InstrumentList(
  instruments: [Instrument],
  stranded: [Instrument] = [],
  unsuited: [Instrument] = [],
  empty: Str,
) {
  if instruments.is_empty() {
    <p class="muted">{empty}</p>
  } else {
    <ul class="list">
      for instrument in instruments {
        <li>
          <InstrumentName instrument={instrument}/>
          <InstrumentBadge instrument={instrument}/>
          if stranded.has(instrument) { <span class="badge danger">"Customer disabled"</span> }
          if unsuited.has(instrument) { <span class="badge danger">"No deck suits it"</span> }
        </li>
      }
    </ul>
  }
}

view LatestMessages(threads: [Latest]) {
  <h2>"Messages"</h2>
  <ul class="list inbox">
    for thread in threads {
      message = thread.message
      <li>
        <div class="named">
          <a href="/instruments/{thread.instrument_id}?tab=messages">{thread.instrument}</a>
          <p>"{message.author}: {message.text}"</p>
          <small>
            <RelativeTime at={message.at} is_past={true}/>
            if message.is_from_customer { " · No reply yet" }
          </small>
        </div>
      </li>
    }
  </ul>
}

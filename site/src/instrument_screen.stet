// One instrument: its figures, its possible neighbors, its messages and its history.
import calls
import icons { Icon }
import router
import widgets/dialog
import widgets/tabs
import ../../share/figures { Disturbance, Figures, mass_unit, plain }
import ../../share/lander { Instrument }
import ../../src/account
import ../../src/instruments
import ../../src/overview
import ./answer_card { AnswerCard }
import ./badges { InstrumentBadge }
import ./history_list { HistoryList }
import ./layout { Missing, Shell }
import ./matches { DeckChoices, Matches }
import ./reasons { QuantityIcon }
import ./terms { Terms }
import ./thread { Thread }

table Tab   | label: Str {
  neighbors | "Neighbors"
  messages  | "Messages"
  history   | "History"
}

view InstrumentScreen(id: Text, edit tab: Tab = :neighbors) at "/instruments/{id}" in Shell {
  live lander = await Server.overview.get()
  live is_staff = await Server.account.is_staff()

  if @lander.instrument(id) is some(instrument) {
    offered = Tab.all.filter(it => instrument.is_mine or @is_staff or it is not :messages)
    chosen = if offered.has(@tab) { @tab } else { Tab.neighbors }
    <Heading instrument={instrument} is_staff={@is_staff}/>
    <FigureList figures={instrument.figures}/>
    <Terms lander={@lander} instrument={instrument}/>
    if instrument.is_mine and @lander.group_of(instrument) is some(group) {
      <AnswerCard group={group} instrument={instrument} is_staff={@is_staff}/>
    }
    <tabs.Tabs
      id="about"
      aria-label="About this instrument"
      items={offered}
      selected={chosen}
      on.select={@tab = value}
    >
      view label(choice) { {choice.label} }
    </tabs.Tabs>
    <tabs.Panel id="about">
      match chosen {
        :neighbors => {
          <div class="with-aside">
            <Matches lander={@lander} instrument={instrument}/>
            <DeckChoices lander={@lander} instrument={instrument}/>
          </div>
        }
        :messages => <Thread instrument={instrument}/>
        :history => <HistoryList about={id}/>
      }
    </tabs.Panel>
  } else {
    <Missing message="There's no such instrument. It may have been withdrawn."/>
  }
}

view Heading(instrument: Instrument, is_staff: Bool) {
  <title>{instrument.name}</title>
  <header>
    <hgroup>
      <div class="row"><h1>{instrument.name}</h1><InstrumentBadge instrument={instrument}/></div>
      <p>
        {instrument.customer}
        if not instrument.description.is_blank() { " · {instrument.description}" }
      </p>
    </hgroup>
    if instrument.is_mine or is_staff { <WithdrawButton instrument={instrument}/> }
    if instrument.is_mine {
      <a class="button" href="/instruments/{instrument.id}/edit">
        <Icon name={icons.pencil}/>"Edit"
      </a>
    }
  </header>
}

view WithdrawButton(instrument: Instrument) {
  live decision = calls.deciding_on(instrument)
  live detail = "Its messages will be deleted. Its history stays, with any figures that were changed."
    + if instrument.deck_id is none {
      ""
    } else {
      " Everyone on its deck will have to accept again."
    }

  <button
    class="ghost"
    on.click={
      if await dialog.confirm(
        "Withdraw {instrument.name}?",
        detail: @detail,
        accept: "Withdraw it",
        is_destructive: true,
      ) {
        await Server.instruments.withdraw(@decision.seen)
        router.push("/")
      }
    }
  >
    "Withdraw"
  </button>
}

view FigureList(figures: Figures) {
  <dl class="stats">
    <div>
      <dt class="quantity"><QuantityIcon kind={none}/>"Mass"</dt>
      <dd>"{plain(figures.mass)} {mass_unit}"</dd>
    </div>
    for kind in Disturbance.all {
      <div>
        <dt class="quantity"><QuantityIcon kind={kind}/>"{kind.label} given off"</dt>
        <dd>"{plain(figures.output(kind))} {kind.unit}"</dd>
      </div>
      <div>
        <dt class="quantity"><QuantityIcon kind={kind}/>"{kind.label} tolerated"</dt>
        <dd>"{plain(figures.tolerance(kind))} {kind.unit}"</dd>
      </div>
    }
  </dl>
}

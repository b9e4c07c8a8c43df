// One deck: its load, what each instrument gets from its neighbors, and who has accepted.
import browser
import fields
import icons { Icon }
import extra/data_table { column }
import ../../share/lander { Group, Instrument }
import ../../src/account
import ../../src/overview
import ../../src/sheets
import ./answer_card { AnswerCard }
import ./badges { DeckBadge, InstrumentBadge, InstrumentName }
import ./history_list { HistoryList }
import ./layout { Missing, Shell, all_rows }
import ./meters { ExposureMeter, MassMeter, Output }
import ./terms { DeckFeatures }

view DeckScreen(id: Text) at "/decks/{id}" in Shell {
  live lander = await Server.overview.get()
  live is_staff = await Server.account.is_staff()

  if @lander.group(id) is some(group) {
    <DeckDetail group={group} is_staff={@is_staff}/>
  } else {
    <Missing message="There's no such deck. It may have been removed."/>
  }
}

view DeckDetail(group: Group, is_staff: Bool) {
  <title>{group.deck.name}</title>
  <header>
    <hgroup>
      <div class="row"><h1>{group.deck.name}</h1><DeckBadge group={group}/></div>
      <p>"Each instrument's tolerance is checked against all its neighbors together."</p>
    </hgroup>
    <button
      on.click={
        sheet = await Server.sheets.of_deck(group.deck.id)
        Files.download(File([sheet.text], sheet.file_name, type: "text/csv"))
      }
    >
      <Icon name={icons.download}/>"Download sheet"
    </button>
  </header>
  <DeckFeatures features={group.deck.features}/>
  for instrument in group.instruments if instrument.is_mine {
    <AnswerCard group={group} instrument={instrument} is_staff={is_staff}/>
  }
  <div class="card stack">
    <h2>"Mass on the deck"</h2>
    <MassMeter group={group}/>
  </div>
  <GroupTable group={group}/>
  <section>
    <h2>"History"</h2>
    <HistoryList about={group.deck.id}/>
  </section>
}

data Line { instrument: Instrument }

Line is fields.Fields

view GroupTable(group: Group) {
  live columns = [
    column("instrument.name", "Instrument", sortable: false),
    column("output", "Gives off", has_data: false),
    column("heat", "Heat from neighbors", has_data: false),
    column("noise", "Noise from neighbors", has_data: false),
    column("answer", "Answer", has_data: false),
  ]
  live table = data_table.table(
    group.instruments.map(instrument => Line { instrument }),
    line => line.instrument.id,
    @columns,
    query: all_rows,
  )

  <data_table.Table
    table={@table}
    label="Instruments on this deck"
    empty="Nothing has been proposed for this deck yet."
  >
    view cell(line, field) {
      instrument = line.instrument
      match field {
        "instrument.name" => <InstrumentName instrument={instrument}/>
        "heat" => <ExposureMeter group={group} id={instrument.id} kind={:heat}/>
        "noise" => <ExposureMeter group={group} id={instrument.id} kind={:noise}/>
        "answer" => <InstrumentBadge instrument={instrument}/>
        else => <Output figures={instrument.figures}/>
      }
    }
  </data_table.Table>
}

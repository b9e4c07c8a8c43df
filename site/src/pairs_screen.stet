// Every pair of instruments in one grid.
import fields
import icons { Icon }
import extra/data_table { column }
import ../../share/lander { Cause, Deck, Instrument }
import ../../share/matching
import ../../src/overview
import ./layout { Shell }
import ./reasons { CauseIcon, QuantityIcon }

data Line { number: Int, instrument: Instrument }

Line is fields.Fields

view PairsScreen() at "/pairs" in Shell {
  live lander = await Server.overview.get()
  live lines = List.filled_by(@lander.instruments.size, i => Line {
    number: i + 1,
    instrument: @lander.instruments[i],
  })

  // An instrument's column is named by its id, and headed by its row's number and name.
  live columns = [column("instrument.name", "Instrument", sortable: false)] + @lines.map(
    line => column(line.instrument.id, "{line.number} {line.instrument.name}", has_data: false)
  )
  live table = data_table.table(@lines, line => line.instrument.id, @columns)

  <title>"Pairs"</title>
  <hgroup>
    <h1>"Who could share with whom"</h1>
    <p>
      "Each square is one pair by itself. Point at it for the reason, or open an instrument for all of them."
    </p>
  </hgroup>
  <div class="row legend">
    <span class="quantity"><Icon name={icons.check} class="success"/>"Could share"</span>
    <span class="quantity"><QuantityIcon kind={:heat}/>"Too hot"</span>
    <span class="quantity"><QuantityIcon kind={:noise}/>"Too noisy"</span>
    <span class="quantity"><QuantityIcon kind={none}/>"Too heavy"</span>
    <span class="quantity"><CauseIcon cause={:needs}/>"No deck suits both"</span>
    <span class="quantity"><CauseIcon cause={:listed}/>"Kept apart"</span>
  </div>
  <div class="pairs">
    <data_table.Table
      table={@table}
      label="Pairs"
      cards={false}
      class="pin-first"
      empty="No customer has entered an instrument yet."
    >
      view header(index, heading) {
        if index == 0 {
          <data_table.Header table={@table} index={index} column={heading}/>
        } else {
          <th scope="col"><span class="column-name">{heading.label}</span></th>
        }
      }
      view cell(line, field) {
        if @lander.instrument(field) is some(other) {
          <Square instrument={line.instrument} other={other} decks={@lander.decks}/>
        } else {
          <span class="row-number">"{line.number} "</span>
          <a href="/instruments/{line.instrument.id}">{line.instrument.name}</a>
        }
      }
    </data_table.Table>
  </div>
  <data_table.Footer table={@table}/>
}

view Square(instrument: Instrument, other: Instrument, decks: [Deck]) {
  reasons = matching.reasons_apart(instrument, other, decks)
  pair = "{instrument.name} and {other.name}"

  if instrument.id == other.id {
    <span class="square itself"></span>
  } else if reasons.is_empty() {
    <span
      class="square possible"
      role="img"
      aria-label="{pair} could share."
      data-tip="{pair} could share."
    >
      <Icon name={icons.check}/>
    </span>
  } else {
    why = "{pair}: {reasons.map(it => it.text).join(" ")}"
    <span class="square" role="img" aria-label={why} data-tip="{why}">
      for cause in Cause.all if reasons.any(it => it.kind == cause) { <CauseIcon cause={cause}/> }
    </span>
  }
}

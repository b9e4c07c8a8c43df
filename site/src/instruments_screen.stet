// Every instrument's figures, in one table.
import fields
import icons { Icon }
import extra/data_table { DataTable, column }
import ../../share/figures { Amount }
import ../../share/lander { Instrument, Lander }
import ../../share/standings { Standing, standing }
import ../../src/account
import ../../src/overview
import ./layout { Shell }

data Line {
  id: Text,
  name: Text,
  customer: Text,
  mass: Amount,
  heat: Amount,
  heat_tolerance: Amount,
  noise: Amount,
  noise_tolerance: Amount,
  deck: Text,
  status: Standing,
}

Line is fields.Fields

fn line_for(lander: Lander, instrument: Instrument) -> Line {
  Instrument { id, name, customer, .. } = instrument
  figures.Figures { mass, heat, heat_tolerance, noise, noise_tolerance } = instrument.figures
  deck: Text = lander.decks.first_where(it => instrument.deck_id == it.id)?.name else ""
  Line {
    id,
    name,
    customer,
    mass,
    heat,
    heat_tolerance,
    noise,
    noise_tolerance,
    deck,
    status: standing(instrument),
  }
}

view InstrumentsScreen() at "/instruments" in Shell {
  live lander = await Server.overview.get()
  live is_staff = await Server.account.is_staff()
  live columns = [
    column("name", "Instrument", cell_class: "name-cell"),
    column("customer", "Customer", filter: true, cell_class: "name-cell"),
    column("mass", "Mass"),
    column("heat", "Heat out"),
    column("heat_tolerance", "Heat limit"),
    column("noise", "Noise out"),
    column("noise_tolerance", "Noise limit"),
    column("deck", "Deck", filter: true, cell_class: "name-cell"),
    column("status", "Status", options: Standing.all.map(it => data_table.FilterOption {
      value: it.name,
      label: it.label,
    })),
  ]
  live table = data_table.table(
    @lander.instruments.map(it => line_for(@lander, it)),
    line => line.id,
    @columns,
    default_sort: "name",
  )

  <title>"Instruments"</title>
  <header>
    <hgroup>
      <h1>"Instruments"</h1>
      <p>
        "What each one gives off, and the limit that it tolerates from its neighbors, in MU, HU and NU."
      </p>
    </hgroup>
    if not @is_staff {
      <a class="button primary" href="/instruments/new">
        <Icon name={icons.plus}/>"Add an instrument"
      </a>
    }
  </header>
  <DataTable table={@table} label="Instruments" empty="No customer has entered an instrument yet.">
    view cell(line, field) {
      match field {
        "name" => <a class="row-link" href="/instruments/{line.id}">{line.name}</a>
        "status" => <span class="badge {line.status.tone}">{line.status.label}</span>
        else => "{@table.cell_text(line, field)}"
      }
    }
  </DataTable>
}

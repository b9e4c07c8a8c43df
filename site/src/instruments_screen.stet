// Every instrument's figures, in one table.
import fields
import icons { Icon }
import extra/data_table { DataTable, column }
import ../../share/figures { Amount }
import ../../share/lander { Instrument }
import ../../src/overview
import ./layout { Shell }

data Line {
  id: Text,
  name: Text,
  customer: Text,
  mass: Amount,
  heat: Amount,
  heat_tolerance: Amount,
  noise: Amount,
  noise_tolerance: Amount,
}

Line is fields.Fields

fn line_for(instrument: Instrument) -> Line {
  Instrument { id, name, customer, .. } = instrument
  figures.Figures { mass, heat, heat_tolerance, noise, noise_tolerance } = instrument.figures
  Line { id, name, customer, mass, heat, heat_tolerance, noise, noise_tolerance }
}

view InstrumentsScreen() at "/" in Shell {
  live lander = await Server.overview.get()
  live columns = [
    column("name", "Instrument"),
    column("customer", "Customer", filter: true),
    column("mass", "Mass"),
    column("heat", "Heat out"),
    column("heat_tolerance", "Heat limit"),
    column("noise", "Noise out"),
    column("noise_tolerance", "Noise limit"),
  ]
  live table = data_table.table(
    @lander.instruments.map(line_for),
    line => line.id,
    @columns,
    default_sort: "name",
  )

  <title>"Instruments"</title>
  <header>
    <hgroup>
      <h1>"Instruments"</h1>
      <p>
        "What each one gives off, and the limit that it tolerates from its neighbors, in MU, HU and NU."
      </p>
    </hgroup>
    <a class="button primary" href="/instruments/new">
      <Icon name={icons.plus}/>"Add an instrument"
    </a>
  </header>
  <DataTable table={@table} label="Instruments" empty="No customer has entered an instrument yet."/>
}

// Entering an instrument, and editing one.
import editing { Draft }
import router
import ../../share/figures { Disturbance, mass_unit }
import ../../share/lander { Details, Instrument, Lander }
import ../../src/instruments
import ../../src/overview
import ./forecast { Forecast }
import ./layout { AmountField, Field, Missing, Shell }
import ./reasons { QuantityIcon }
import ./terms { FeatureBoxes, ListField }

view NewInstrument() at "/instruments/new" in Shell {
  live lander = await Server.overview.get()
  var draft = Draft<Details>.blank()

  <Heading title="Add an instrument"/>
  <form
    class="with-aside"
    edits={edit @draft}
    key="new"
    on.submit={
      id = await Server.instruments.add(form)
      router.push("/instruments/{id}")
    }
  >
    <div class="card stack"><DetailFields details={edit @draft} others={@lander.instruments}/></div>
    <Forecast lander={@lander} saved={none} typed={as_typed(@draft, none)}/>
    <footer>
      <button class="primary">"Add instrument"</button>
      <button type="button" on.click={router.push("/")}>"Cancel"</button>
    </footer>
  </form>
}

view EditInstrument(id: Text) at "/instruments/{id}/edit" in Shell {
  live lander = await Server.overview.get()

  if @lander.instrument(id) is some(instrument) and instrument.is_mine {
    <Editor key={instrument.id} lander={@lander} instrument={instrument}/>
  } else {
    <Missing message="That isn't one of your instruments."/>
  }
}

view Editor(lander: Lander, instrument: Instrument) {
  var first_list = instrument.apart_from
  live saved = ignoring_withdrawals(lander, instrument.details(), @first_list)
  var draft = Draft.of(@saved)

  <Heading title="Edit {instrument.name}"/>
  <form
    class="with-aside"
    edits={edit @draft}
    key={instrument.id}
    on.submit={
      await Server.instruments.update(instrument.id, form)
      router.push("/instruments/{instrument.id}")
    }
  >
    <div class="card stack">
      <DetailFields
        details={edit @draft}
        others={lander.instruments.filter(it => it.id != instrument.id)}
      />
    </div>
    <Forecast lander={lander} saved={instrument} typed={as_typed(@draft, instrument)}/>
    <footer>
      <button class="primary">"Save"</button>
      <button type="button" on.click={router.push("/instruments/{instrument.id}")}>"Cancel"</button>
    </footer>
  </form>
}

// The form would stop to point out any change to the saved list, so it isn't told of withdrawals.
fn ignoring_withdrawals(lander: Lander, take details: Details, first_list: [Text]) -> Details {
  if lander.with_ids(first_list).map(it => it.id) != details.apart_from { return details }
  Details { ..details, apart_from: first_list }
}

// The instrument as it would be saved, apart from its name and description, which may be
// unfinished.
fn as_typed(draft: Draft<Details>, saved: read Instrument?) -> Instrument? {
  (figures, needs) = (try draft.figures.value(), try draft.needs.value())
  was = saved else Instrument { id: "", name: "New", figures }
  Instrument { ..was, figures, needs, apart_from: try draft.apart_from.value() }
}

view Heading(title: Str) {
  <title>{title}</title>
  <hgroup>
    <h1>{title}</h1>
    <p>"Give every figure in the lander company's units, to one decimal place at most."</p>
  </hgroup>
}

view DetailFields(edit details: Draft<Details>, others: [Instrument]) {
  (heat_unit, noise_unit) = (Disturbance.heat.unit, Disturbance.noise.unit)

  <div class="pair">
    <Field label="Name" value={edit @details.name} required autocomplete="off"/>
    <AmountField label="Mass" unit={mass_unit} value={edit @details.figures.mass}/>
  </div>
  <div>
    <label>
      "What it does (optional)" <textarea rows="2" value={edit @details.description}></textarea>
    </label>
  </div>
  <h2 class="quantity"><QuantityIcon kind={:heat}/>"Heat"</h2>
  <div class="pair">
    <AmountField label="Heat it gives off" unit={heat_unit} value={edit @details.figures.heat}/>
    <AmountField
      label="Heat it tolerates"
      unit={heat_unit}
      value={edit @details.figures.heat_tolerance}
    />
  </div>
  <h2 class="quantity"><QuantityIcon kind={:noise}/>"Electrical noise"</h2>
  <div class="pair">
    <AmountField label="Noise it gives off" unit={noise_unit} value={edit @details.figures.noise}/>
    <AmountField
      label="Noise it tolerates"
      unit={noise_unit}
      value={edit @details.figures.noise_tolerance}
    />
  </div>
  <p class="muted">
    "A tolerance is the most that it can take from all its neighbors together. Its own output doesn't count."
  </p>
  <FeatureBoxes legend="What it needs of a deck" features={edit @details.needs}/>
  <ListField others={others} ids={edit @details.apart_from}/>
}

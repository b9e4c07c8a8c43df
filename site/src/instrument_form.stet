// Entering an instrument.
import editing { Draft }
import router
import ../../share/figures { Disturbance, mass_unit }
import ../../share/lander { Details }
import ../../src/instruments
import ./layout { AmountField, Field, Shell }
import ./reasons { QuantityIcon }

view NewInstrument() at "/instruments/new" in Shell {
  var draft = Draft<Details>.blank()

  <title>"Add an instrument"</title>
  <hgroup>
    <h1>"Add an instrument"</h1>
    <p>"Give every figure in the lander company's units, to one decimal place at most."</p>
  </hgroup>
  <form
    class="card"
    edits={edit @draft}
    key="new"
    on.submit={
      id = await Server.instruments.add(form)
      router.push("/instruments/{id}")
    }
  >
    <DetailFields details={edit @draft}/>
    <footer>
      <button class="primary">"Add instrument"</button>
      <button type="button" on.click={router.push("/")}>"Cancel"</button>
    </footer>
  </form>
}

view DetailFields(edit details: Draft<Details>) {
  (heat_unit, noise_unit) = (Disturbance.heat.unit, Disturbance.noise.unit)

  <div class="pair">
    <Field label="Name" value={edit @details.name} required autocomplete="off"/>
    <AmountField label="Mass" unit={mass_unit} value={edit @details.figures.mass}/>
  </div>
  <div>
    <label>
      "What it does (optional)" <textarea rows="2" value={edit @details.description}></textarea>
    </label>
  </div>
  <h2 class="quantity"><QuantityIcon kind={:heat}/>"Heat"</h2>
  <div class="pair">
    <AmountField label="Heat it gives off" unit={heat_unit} value={edit @details.figures.heat}/>
    <AmountField
      label="Heat it tolerates"
      unit={heat_unit}
      value={edit @details.figures.heat_tolerance}
    />
  </div>
  <h2 class="quantity"><QuantityIcon kind={:noise}/>"Electrical noise"</h2>
  <div class="pair">
    <AmountField label="Noise it gives off" unit={noise_unit} value={edit @details.figures.noise}/>
    <AmountField
      label="Noise it tolerates"
      unit={noise_unit}
      value={edit @details.figures.noise_tolerance}
    />
  </div>
  <p class="muted">
    "A tolerance is the most that it can take from all its neighbors together. Its own output doesn't count."
  </p>
}

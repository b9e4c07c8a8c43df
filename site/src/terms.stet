// What a deck has, and what an instrument asks of its deck and its neighbors.
import editing { Draft }
import text_search
import widgets/combobox
import ../../share/features { Feature, Features }
import ../../share/lander { Cause, Instrument, Lander }
import ./reasons { CauseIcon }
import ./wording { in_words }

pub view FeatureBoxes(legend: Str, edit features: Draft<Features>) {
  <fieldset name="features">
    <legend>{legend}</legend>
    <div class="row boxes">
      <label>
        <input type="checkbox" checked={edit @features.sky_view}/>{Feature.sky_view.label}
      </label>
      <label>
        <input type="checkbox" checked={edit @features.earth_view}/>{Feature.earth_view.label}
      </label>
      <label>
        <input type="checkbox" checked={edit @features.ground_access}/>{Feature.ground_access.label}
      </label>
      <label><input type="checkbox" checked={edit @features.shade}/>{Feature.shade.label}</label>
    </div>
  </fieldset>
}

// `others` are the instruments that may be listed.
pub view ListField(others: [Instrument], edit ids: Draft<List<Text>>) {
  var search = ""
  live options = others.map(it => combobox.Option { value: it.id, label: it.name })
  live listed = @ids.value() else []

  <div class="stack list-field" form-part={edit @ids}>
    <label for="apart-from">"Keep apart from"</label>
    <combobox.MultiSelect
      id="apart-from"
      chosen={@options.filter(it => @listed.has(it.value))}
      options={@options.filter(it => text_search.contains(it.label, @search))}
      no_options="No other instrument matches."
      on.search={@search = value}
      on.change={@ids.set(value.map(it => it.value))}
    />
    <small class="muted">
      "It will never share a deck with these. Everyone can see this list."
    </small>
  </div>
}

pub view DeckFeatures(features: Features) {
  <Term cause={:needs} lead="Has" names={features.labels()} class="features"/>
}

pub view Terms(lander: Lander, instrument: Instrument) {
  listed = lander.with_ids(instrument.apart_from).map(it => Text(it.name))
  needs = instrument.needs.labels()

  if needs.is_empty() and listed.is_empty() { return }

  <div class="terms">
    <Term cause={:needs} lead="Needs" names={needs}/>
    <Term cause={:listed} lead="Keep apart from" names={listed}/>
  </div>
}

view Term(cause: Cause, lead: Str, names: [Text], ...div) {
  if names.is_empty() { return }

  <div class="term" ...><CauseIcon cause={cause}/><span>"{lead} {in_words(names)}"</span></div>
}

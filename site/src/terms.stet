// What a deck has, and what an instrument asks of its deck and its neighbors.
import editing { Draft }
import ../../share/features { Feature, Features }
import ../../share/lander { Cause, Instrument }
import ./reasons { CauseIcon }
import ./wording { in_words }

pub view FeatureBoxes(legend: Str, edit features: Draft<Features>) {
  <fieldset name="features">
    <legend>{legend}</legend>
    <div class="row boxes">
      <label>
        <input type="checkbox" checked={edit @features.sky_view}/>{Feature.sky_view.label}
      </label>
      <label>
        <input type="checkbox" checked={edit @features.earth_view}/>{Feature.earth_view.label}
      </label>
      <label>
        <input type="checkbox" checked={edit @features.ground_access}/>{Feature.ground_access.label}
      </label>
      <label><input type="checkbox" checked={edit @features.shade}/>{Feature.shade.label}</label>
    </div>
  </fieldset>
}

pub view DeckFeatures(features: Features) {
  <Term cause={:needs} lead="Has" names={features.labels()} class="features"/>
}

pub view Terms(instrument: Instrument) {
  <Term cause={:needs} lead="Needs" names={instrument.needs.labels()}/>
}

view Term(cause: Cause, lead: Str, names: [Text], ...p) {
  if names.is_empty() { return }

  <p class="term" ...><CauseIcon cause={cause}/><span>"{lead} {in_words(names)}"</span></p>
}

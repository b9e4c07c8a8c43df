// What a deck has, and what an instrument asks of its deck and its neighbors.
import editing { Draft }
import icons { Icon }
import ../../share/features { Feature, Features }
import ./wording { in_words }

pub view FeatureBoxes(legend: Str, edit features: Draft<Features>) {
  <fieldset name="features">
    <legend>{legend}</legend>
    <div class="row boxes">
      <label><input type="checkbox" checked={edit @features.sky_view}/>{Feature.sky_view.label}</label>
      <label><input type="checkbox" checked={edit @features.earth_view}/>{Feature.earth_view.label}</label>
      <label><input type="checkbox" checked={edit @features.ground_access}/>{Feature.ground_access.label}</label>
      <label><input type="checkbox" checked={edit @features.shade}/>{Feature.shade.label}</label>
    </div>
  </fieldset>
}

pub view DeckFeatures(features: Features) {
  labels = features.labels()
  if labels.is_empty() { return }

  <p class="term features">
    <Icon name={icons.telescope} class="quantity-icon needs"/><span>"Has {in_words(labels)}"</span>
  </p>
}

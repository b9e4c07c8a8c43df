// The history of an instrument, a deck or the whole lander.
import calls
import widgets/relative_time { RelativeTime }
import ../../src/history { Entry }
import ./wording { added_and_removed, differences, feature_differences }

pub view HistoryList(about: Text?) {
  var before: Text? = none
  live found = Server.history.recent(about, @before)
  live shown = calls.keep_previous(@found)  // so that Older stays while the next page comes

  page = @shown.value else return

  // This takes the focus when the button that had it goes.
  <div class="stack" role="group" aria-label="History" tabindex="-1">
    if page.entries.is_empty() { <p class="muted">"Nothing has happened yet."</p> }
    <ol class="history">
      for entry in page.entries {
        <li>
          <p>{sentence(entry)}</p>
          <small class="muted">
            <RelativeTime at={entry.at} is_past={true}/>
            if entry.cleared > 0 {
              " · "
              <span class="warning">
                "Cleared {entry.cleared.with_noun("acceptance", "acceptances")}"
              </span>
            }
          </small>
        </li>
      }
    </ol>
    <div class="row">
      if @before is not none {
        <button class="link" on.click={@before = none}>"Newest"</button>
      }
      if page.next is some(next) {
        <button class="link" on.click={@before = next}>"Older"</button>
      }
    </div>
  </div>
}

fn sentence(entry: Entry) -> Text {
  Entry { actor, instrument, deck, .. } = entry
  match entry.what {
    :entered => "{actor} entered {instrument}."
    :changed(was, now) => "{actor} changed {instrument}: {differences(was, now).join(", ")}."
    :placed => "{actor} proposed {instrument} for {deck}."
    :taken_off => "{actor} took {instrument} off {deck}."
    :stopped_fitting => "{instrument} came off {deck}, since its new figures don't fit there."
    :answered(:accepted) => "{actor} accepted {deck} for {instrument}."
    :answered(:concerned) => "{actor} raised a concern about {deck} for {instrument}."
    :withdrawn => "{actor} withdrew {instrument}."
    :needs_changed(was, now) =>
      "{actor} changed what {instrument} needs: {feature_differences(was, now)}."
    :list_changed(added, removed) =>
      "{actor} changed what {instrument} is kept apart from: {added_and_removed(added, removed)}."
    :ruled_out => "{instrument} came off {deck}, since what it now asks for can't be met there."
    :features_changed(was, now) =>
      "{actor} changed the features of {deck}: {feature_differences(was, now)}."
  }
}

// The dialogs in which an engineer adds a deck, and changes or removes one.
import calls
import editing { Draft }
import widgets/dialog
import ../../share/figures { mass_unit }
import ../../share/lander { Deck, DeckDetails }
import ../../src/decks
import ./layout { AmountField, Field }
import ./terms { FeatureBoxes }

pub view NewDeckDialog(on.close) {
  var draft = Draft<DeckDetails>.blank()

  <dialog.Dialog aria-label="New deck" on.close={on.close()}>
    <form
      edits={edit @draft}
      key="new"
      on.submit={
        _ = await Server.decks.add(form)
        on.close()
      }
    >
      <h2>"New deck"</h2>
      <DeckFields details={edit @draft}/>
      <footer>
        <button class="primary">"Add deck"</button>
        <button type="button" on.click={on.close()}>"Cancel"</button>
      </footer>
    </form>
  </dialog.Dialog>
}

pub view EditDeckDialog(deck: Deck, on.close) {
  var draft = Draft.of(deck.details())
  live decision = calls.deciding_on(deck)

  <dialog.Dialog aria-label="Edit deck" on.close={on.close()}>
    <form
      edits={edit @draft}
      key={deck.id}
      on.submit={
        await Server.decks.update(deck.id, form)
        on.close()
      }
    >
      <h2>"Edit deck"</h2>
      <DeckFields details={edit @draft}/>
      <footer>
        <button
          type="button"
          class="ghost danger"
          on.click={await Server.decks.remove(@decision.seen)}
        >
          "Remove deck"
        </button>
        <button class="primary end">"Save"</button>
        <button type="button" on.click={on.close()}>"Cancel"</button>
      </footer>
    </form>
  </dialog.Dialog>
}

view DeckFields(edit details: Draft<DeckDetails>) {
  <div class="pair">
    <Field label="Name" value={edit @details.name} required autocomplete="off"/>
    <AmountField label="Mass limit" unit={mass_unit} value={edit @details.mass_limit}/>
  </div>
  <FeatureBoxes legend="Features" features={edit @details.features}/>
}

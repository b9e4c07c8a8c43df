// Where a customer accepts an instrument's companions, or raises a concern.
import calls { Seen }
import icons { Icon }
import widgets/dialog
import ../../share/lander { Group, Instrument, Question }
import ../../src/answers
import ./wording { in_words }

// Staff only have instruments if an earlier release promoted them.
pub view AnswerCard(group: Group, instrument: Instrument, is_staff: Bool) {
  if is_staff {
    <p class="card answer">
      "You can't answer for {instrument.name} while you're an engineer or an admin."
    </p>
  } else {
    <AnswerChoice group={group} instrument={instrument}/>
  }
}

view AnswerChoice(group: Group, instrument: Instrument) {
  live decision = calls.deciding_on(group.question_for(instrument))
  live companions = group.instruments.filter(it => it.id != instrument.id).map(it => Text(it.name))
  var is_writing = false

  // This takes the focus when the button that had it goes.
  <div class="card answer" class.callout={instrument.answer is none} tabindex="-1">
    <div>
      <h2>
        match instrument.answer {
          none => "Do you accept this group for {instrument.name}?"
          some(:accepted) => "You've accepted this group for {instrument.name}"
          some(:concerned) => "You've raised a concern for {instrument.name}"
        }
      </h2>
      <p class="muted">
        if @companions.is_empty() {
          "It has the deck to itself. "
        } else {
          "It shares with {in_words(@companions)}. "
        }
        "If the group or anyone's figures change, you'll be asked again."
      </p>
    </div>
    <div class="row">
      if instrument.answer is not some(:accepted) {
        <button
          class="primary"
          aria-label="Accept for {instrument.name}"
          on.click={await Server.answers.accept(@decision.seen)}
        >
          <Icon name={icons.check}/>"Accept"
        </button>
      }
      if instrument.answer is some(:concerned) {
        <a class="button" href="/instruments/{instrument.id}?tab=messages">"See the messages"</a>
      } else {
        <button aria-label="Raise a concern for {instrument.name}" on.click={@is_writing = true}>
          "Raise a concern"
        </button>
      }
    </div>
    if @is_writing {
      <ConcernDialog seen={@decision.seen} on.close={@is_writing = false}/>
    }
  </div>
}

view ConcernDialog(seen: Seen<Question>, on.close) {
  <dialog.Dialog aria-label="Raise a concern" on.close={on.close()}>
    <form
      on.submit={
        await Server.answers.raise_concern(seen, form)
        on.close()
      }
    >
      <h2>"Raise a concern"</h2>
      <label>
        "What worries you?" <textarea name="reason" rows="4" required autofocus></textarea>
      </label>
      <p class="muted">
        "Only the engineers can read this. Your neighbors just see that you have a concern."
      </p>
      <footer>
        <button class="primary">"Send to the engineers"</button>
        <button type="button" on.click={on.close()}>"Cancel"</button>
      </footer>
    </form>
  </dialog.Dialog>
}

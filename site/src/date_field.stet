// The plan's date. Changing it asks about the head counts and any no under "No lunch", which were
// given for the old date.
import locale
import time
import widgets/dialog
import ./rules/day { Carryover }
import ./state

pub view DateField() {
  // A date that's in the field, but isn't saved until she has said what to do with the head counts.
  var proposed: time.Date? = none
  var is_asking = false

  // The browser reports a new date at every key, so the question waits for Enter or for her to
  // leave the field. A date from its calendar is whole, and is asked about at once.
  var is_typing = false

  fn ask() { @is_asking = @proposed is not none }

  fn propose(date: time.Date) {
    @proposed = if state.set_date(date, none) { none } else { date }
    if not @is_typing { ask() }
  }

  fn finish(date: time.Date, choice: Carryover?) {
    if choice is not none { _ = state.set_date(date, choice) }
    @proposed = none
    @is_asking = false

    // If the question opened as she left the field, the browser has nowhere to put the focus back.
    Window.focus("date")
  }

  <input
    id="date"
    type="date"
    aria-label="Date"
    value={@proposed else state.date}
    on.change={propose(value)}
    on.blur={ask()}
    on.pointerdown={@is_typing = false}
    on.keydown={
      opens_calendar = event.alt or event.key is " " | "Enter" | "F4"
      @is_typing = not opens_calendar
      if event.key == "Enter" and @proposed is not none {
        // Otherwise the same key would go on to press one of the question's buttons.
        event.prevent_default()
        ask()
      }
    }
  />
  if @is_asking and @proposed is some(date) {
    <AskCarryover date={date} on.answer={finish(date, value)}/>
  }
}

// It answers none if she backs out.
view AskCarryover(date: time.Date, on.answer: Carryover?) {
  <dialog.AlertDialog
    aria-labelledby="carryover-title"
    aria-describedby="carryover-detail"
    on.close={on.answer(none)}
  >
    <h2 id="carryover-title">"Clear the head counts for {locale.date(date, style: :full)}?"</h2>
    <p id="carryover-detail">
      "Clearing puts the absences and the lunches from home back to the usual, with nobody staying "
      "behind from a trip and no host. It puts every no under “No lunch” back to yes, so each "
      "child with an allergy gets a meal, and leaves your other answers alone. "
      "If you keep them, they count on the new date too, children marked by name included."
    </p>
    <footer class="row">
      <button class="ghost" on.click={on.answer(none)}>"Cancel"</button>
      <button on.click={on.answer(:keep)}>"Keep them"</button>
      <button class="primary" on.click={on.answer(:clear)}>"Clear them"</button>
    </footer>
  </dialog.AlertDialog>
}

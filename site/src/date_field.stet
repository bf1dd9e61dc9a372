// The plan's date, and the rule for when a new one counts. The control is in date_input.stet.
import locale
import time
import widgets/dialog
import ./date_input { DateInput }
import ./rules/day { Carryover }
import ./state

// The plan keeps its date until she picks one from the calendar, presses Enter, leaves the field or
// prints. Each of those calls `settle`.
pub view DateField() {
  var asked_about: time.Date? = none

  // A whole date counts, unless she first has to say what carries over to it. Anything else gives
  // way to the plan's date.
  fn settle() {
    if date_input.whole_date is some(date) {
      if date != state.date and not state.set_date(date, none) { @asked_about = date }
    } else {
      date_input.show_plan_date()
    }
  }

  // The browser's own Print can come while she's still typing, so it leaves half a date alone.
  task settle_before_printing {
    loop {
      await Window.wait_for(["beforeprint"])
      if date_input.whole_date is not none { settle() }
    }
  }

  fn take_answer(date: time.Date, choice: Carryover?) {
    if choice is not none { _ = state.set_date(date, choice) }
    @asked_about = none
    date_input.show_plan_date()

    // If the question opened as she left the field, the browser has nowhere to put the focus back.
    Window.focus("date")
  }

  <DateInput on.pick={settle()} on.enter={settle()} on.leave={settle()}/>
  if @asked_about is some(date) {
    <AskCarryover date={date} on.answer={take_answer(date, value)}/>
  }
}

// It answers none if she backs out.
view AskCarryover(date: time.Date, on.answer: Carryover?) {
  <dialog.AlertDialog
    aria-labelledby="carryover-title"
    aria-describedby="carryover-detail"
    on.close={on.answer(none)}
  >
    <h2 id="carryover-title">"Clear the head counts for {locale.date(date, style: :full)}?"</h2>
    <p id="carryover-detail">
      "Clearing puts the absences and the lunches from home back to the usual, with nobody staying "
      "behind from a trip and no host. It puts every no under “No lunch” back to yes, so each "
      "child with an allergy gets a meal, and leaves your other answers alone. "
      "If you keep them, they count on the new date too, children marked by name included."
    </p>
    <footer class="row">
      <button class="ghost" on.click={on.answer(none)}>"Cancel"</button>
      <button on.click={on.answer(:keep)}>"Keep them"</button>
      <button class="primary" on.click={on.answer(:clear)}>"Clear them"</button>
    </footer>
  </dialog.AlertDialog>
}

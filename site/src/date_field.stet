// The plan's date. Changing it asks about the head counts and any no under "No lunch", which were
// given for the old date.
import locale
import time
import widgets/dialog
import ./rules/day { Carryover }
import ./state

// The browser reports a new date at every key, so a typed one waits for Enter or for her to leave
// the field. A date from its calendar is whole, and counts at once. Typing is `unfinished` if her
// last key left no date, though Chromium may go on to make one, by turning a lone 0 into 01.
type Entry = picking | typing | unfinished

fn can_finish_a_date(key: Str) -> Bool {
  key.to_int() is not none or key is "ArrowUp" | "ArrowDown"
}

// What's in the field. It's none while that's impossible, unfinished or refused.
var held: time.Date? = state.date

// The date that the plan will have if she leaves the field now, and agrees to what she's asked.
pub live pending = @held else state.date

task follow_plan {
  restart on state.date

  @held = state.date
}

pub view DateField() {
  var entry = Entry.picking
  live whole_date = if @entry == :unfinished { none } else { @held }

  // A date that isn't saved until she has said what carries over to it.
  var proposed: time.Date? = none

  // The browser's own Print can come while she's still in the field.
  task settle_before_printing {
    loop {
      await Window.wait_for(["beforeprint"])
      if @whole_date is not none { settle() }
    }
  }

  fn settle() {
    if @whole_date is none { @held = state.date }
    if @pending != state.date and not state.set_date(@pending, none) { @proposed = @pending }
  }

  // Chromium only forgets a digit that she had begun when the focus leaves the field.
  action restart_field() {
    skip if running

    Window.focus("around-date")
    await next_draw()
    Window.focus("date")
  }

  fn finish(date: time.Date, choice: Carryover?) {
    if choice is not none { _ = state.set_date(date, choice) }
    @proposed = none
    @held = state.date

    // If the question opened as she left the field, the browser has nowhere to put the focus back.
    Window.focus("date")
  }

  fn press(event: KeyEvent) {
    opens_calendar = event.key is " " | "Enter" | "F4" or (event.alt and event.key == "ArrowDown")
    if opens_calendar and @whole_date is none {
      event.prevent_default()
      restart_field()
    } else if event.key == "Enter" and @pending != state.date {
      // Otherwise the same key would go on to press one of the question's buttons.
      event.prevent_default()
      settle()
    } else if opens_calendar {
      @entry = :picking
    } else if @entry == :picking or can_finish_a_date(event.key) {
      @entry = :typing
    }
  }

  <div id="around-date" tabindex="-1">
    <input
      id="date"
      type="date"
      aria-label="Date"
      value={edit @held}
      on.change={if @entry == :picking { settle() }}
      on.blur={
        settle()
        @entry = :picking
      }
      on.click={@entry = :picking}
      on.keydown={press(event)}
      on.keyup={
        if @entry != :picking {
          @entry = if @held is none { :unfinished } else { :typing }
        }
      }
    />
  </div>
  if @proposed is some(date) {
    <AskCarryover date={date} on.answer={finish(date, value)}/>
  }
}

// It answers none if she backs out.
view AskCarryover(date: time.Date, on.answer: Carryover?) {
  <dialog.AlertDialog
    aria-labelledby="carryover-title"
    aria-describedby="carryover-detail"
    on.close={on.answer(none)}
  >
    <h2 id="carryover-title">"Clear the head counts for {locale.date(date, style: :full)}?"</h2>
    <p id="carryover-detail">
      "Clearing puts the absences and the lunches from home back to the usual, with nobody staying "
      "behind from a trip and no host. It puts every no under “No lunch” back to yes, so each "
      "child with an allergy gets a meal, and leaves your other answers alone. "
      "If you keep them, they count on the new date too, children marked by name included."
    </p>
    <footer class="row">
      <button class="ghost" on.click={on.answer(none)}>"Cancel"</button>
      <button on.click={on.answer(:keep)}>"Keep them"</button>
      <button class="primary" on.click={on.answer(:clear)}>"Clear them"</button>
    </footer>
  </dialog.AlertDialog>
}

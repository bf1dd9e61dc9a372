// The control that a date is entered in. It tells date_field.stet when she has picked a date,
// pressed Enter or left, and whether the date is whole. That takes four workarounds for Chromium.
import time
import ./state

// The browser's reading of the field, which is none while the date is impossible or refused.
pub var held: time.Date? = state.date

// The date that she has entered. It's none unless she has finished every part of it.
pub live whole_date = if @is_unfinished { none } else { @held }

pub fn show_plan_date() { @held = state.date }

task follow_plan {
  restart on state.date

  show_plan_date()
}

pub view DateInput(on.pick, on.enter, on.leave) {
  fn press(event: KeyEvent) {
    match purpose_of(event) {
      :enter | :calendar if @whole_date is none => {
        event.prevent_default()
        leave_and_come_back()
      }
      :enter if @whole_date != state.date => {
        // Otherwise the same key would go on to press a button of the question that it opens.
        event.prevent_default()
        on.enter()
      }
      :enter | :calendar => stop_typing()
      :fill_in => {
        @is_typing = true
        @is_unfinished = false
      }
      :other => @is_typing = true
    }
  }

  <div id="around-date" tabindex="-1">
    <input
      id="date"
      type="date"
      aria-label="Date"
      value={edit @held}
      on.keydown={press(event)}
      on.keyup={@is_unfinished = @is_typing and @held is none}
      on.click={stop_typing()}
      on.change={if not @is_typing { on.pick() }}
      on.blur={
        on.leave()
        stop_typing()
      }
    />
  </div>
}

// Workaround 1. Chromium reports a change at every key, just as it does for a date from its
// calendar. So a change is only a pick if she hasn't typed since she did something that can open
// the calendar: coming to the field, clicking it, or pressing one of the keys for that.
var is_typing = false

fn stop_typing() {
  @is_typing = false
  @is_unfinished = false
}

// Workaround 2. Chromium doesn't say when its calendar opens, so the keys that open it are listed
// here. Enter is one too while the focus is on the calendar's button, and the page can't tell which
// part of the field has the focus. So `press` treats it as one, unless there's a new date to enter.
type Purpose = enter | calendar | fill_in | other

fn purpose_of(event: KeyEvent) -> Purpose {
  match event.key {
    "Enter" => :enter
    " " | "F4" => :calendar
    "ArrowDown" if event.alt => :calendar
    "ArrowUp" | "ArrowDown" => :fill_in
    else => if event.key.to_int() is none { :other } else { :fill_in }
  }
}

// Workaround 3. Chromium turns a lone 0 into 01 as she leaves, so that "04/0" would come out as
// April 1. This remembers that her last key left no date, whatever `held` has become since.
var is_unfinished = false

// Workaround 4. Chromium only forgets a digit that she has begun when the focus leaves the field,
// and its calendar would turn that digit into a date. So this really does leave, and then comes
// back. Leaving raises `on.leave` as usual, and it's that handler which puts back the plan's date.
action leave_and_come_back() {
  skip if running

  Window.focus("around-date")
  await next_draw()
  Window.focus("date")
}

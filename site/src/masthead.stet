// The top of the page, with the settings that apply to the whole day.
import icons { Icon }
import locale
import widgets/dialog
import ./date_field { DateField }
import ./date_input
import ./rules/menu { Menu }
import ./rules/school
import ./state
import ./steps

action start_over() {
  skip if running

  detail = "This clears every answer, and sets the date to the next school day."
  if await dialog.confirm(
    "Start a new day?",
    detail: detail,
    accept: "Clear the answers",
    is_destructive: true,
  ) {
    state.start_over()
    steps.go_to(:classes)
  }
}

pub view Masthead() {
  live date_in_field = date_input.held else state.date

  <header>
    <div class="name">
      <span class="logo"><Icon name={icons.bus}/></span>
      <div>
        <h1>"Odd Day Lunch Counts"</h1>
        <p>"{school.name} kitchen"</p>
      </div>
    </div>
    <div class="settings">
      <DateField/>
      <select aria-label="Menu" value={state.menu} on.change={state.set_menu(value)}>
        for choice in Menu.all { <option value={choice.name}>{choice.label}</option> }
      </select>
      <button class="ghost" on.click={start_over()}>
        <Icon name={icons.rotate_ccw}/>"New day"
      </button>
    </div>
    // It takes or gives up its room as she types. If it waited for her to leave the date, it would
    // move the button that she had just pressed, and her click would miss.
    if @date_in_field < state.today {
      <p class="alert warning" class.is-pending={@date_in_field != state.date} role="alert">
        "This plan was for {locale.date(@date_in_field, style: :full)}. Start a new day, or change the date to use it again."
      </p>
    }
    if state.is_unreadable {
      <p class="alert warning" role="alert">
        "The saved answers couldn't be read, so this is a normal day again."
      </p>
    }
  </header>
  <dialog.ConfirmDialog/>
}

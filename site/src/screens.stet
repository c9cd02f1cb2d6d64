// Which of the page's screens is showing.
import ./state/drawn_year
import ./state/on_table

pub table Screen | label: Str {
  meeting        | "Decide"
  register       | "Register"
  program        | "Program"
}

pub type Form = adding | amending(number: Int)

pub var showing = Screen.meeting
pub var is_help_open = false
pub var open_form: Form? = none

pub fn show_form(form: Form?) { @open_form = form }

pub fn show_help(is_open: Bool) { @is_help_open = is_open }

pub fn show(screen: Screen) {
  @showing = screen
  drawn_year.preview(none)
}

// Puts a repair on the table from another screen, or from its form.
pub fn take_up(number: Int) {
  on_table.pick(number)
  show_form(none)
  show(:meeting)
  Window.focus("case")
}

// The same, after a change to the survey. On a phone, what came of it would be out of sight.
pub fn report_on(number: Int) {
  take_up(number)
  Window.scroll_into_view("minute")
}

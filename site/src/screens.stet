// Which of the page's screens is showing.
import ./committee

pub table Screen | label: Str {
  meeting        | "Decide"
  register       | "Register"
  program        | "Program"
}

pub var showing = Screen.meeting
pub var is_help_open = false

pub fn show_help(is_open: Bool) { @is_help_open = is_open }

pub fn show(screen: Screen) {
  @showing = screen
  committee.preview(none)
}

// Puts a repair on the table from another screen.
pub fn take_up(number: Int) {
  committee.pick(number)
  show(:meeting)
  Window.focus("case")
}

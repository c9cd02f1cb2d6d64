// The keyboard's shortcuts. One list feeds both the keys and the help.
import widgets/shortcuts { Command }
import ./actions/verdict_actions
import ./rules/years { Year, first_year, years }
import ./screens
import ./state/history
import ./state/on_table

pub type Order = give_year(year: Year) | defer | take_suggestion | undo | redo | help

pub live verdicts: List<Command<Order>> = years.map(command_for) + [
  Command { id: Order.defer, label: "Defer it", keys: "d" },
  Command { id: Order.take_suggestion, label: "Take the suggestion", keys: "s" },
]

pub live general: List<Command<Order>> = [
  Command { id: Order.undo, label: "Undo", keys: "mod+z" },
  Command { id: Order.redo, label: "Redo", keys: "mod+shift+z" },
  Command { id: Order.help, label: "Show this help", keys: "?" },
]

var listener = shortcuts.Listener()

fn command_for(year: Year) -> Command<Order> {
  Command { id: Order.give_year(year), label: "Do it in {year}", keys: "{year - first_year + 1}" }
}

pub fn press(key: KeyEvent) {
  // A verdict needs its repair in sight, and a key that's held down mustn't run through the queue.
  can_decide = screens.showing == :meeting and not key.repeat
  available = if can_decide { @verdicts + @general } else { @general }

  match @listener.press(key, available) else return {
    :give_year(year) => decide(year)
    :defer => decide(none)
    :take_suggestion => if on_table.suggestion is some(advice) { decide(advice.year()) }
    :undo => history.undo()
    :redo => history.redo()
    :help => screens.show_help(true)
  }
}

fn decide(year: Year?) {
  if on_table.entry is some(entry) { verdict_actions.decide(entry.defect, year) }
}

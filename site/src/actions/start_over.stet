// Going back to the opening plan and the original survey.
import ../committee
import ../rules/years { first_year }
import ../state/drawn_year
import ../state/minute
import ../state/on_table
import ../survey
import ./questions

pub action ask() {
  skip if running

  if await questions.confirm_start_over() { save_opening_plan() }
}

fn save_opening_plan() {
  committee.change(it => it = survey.opening_plan)
  minute.clear_text()
  on_table.take_first_in_queue()
  drawn_year.choose(first_year)
}

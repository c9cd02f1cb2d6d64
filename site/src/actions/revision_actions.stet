// Revising the survey: adding, amending, striking out and restoring a defect.
import ../committee
import ../rules/defect { Defect }
import ../rules/queue
import ../rules/revise_plan
import ../state/minute
import ../state/on_table
import ../survey
import ./questions

// Returns the number that it was given, or none if there are no more.
pub fn add(defect: Defect) -> Int? {
  number = try committee.change(it => revise_plan.add(edit it, defect))
  minute.write(:added(number))
  number
}

// Returns false if it wasn't saved, because of a no, or because another tab changed the defect
// while the question was open.
pub fn amend(original: Defect, amended: Defect) -> Bool {
  if original.is_dangerous() and not amended.is_dangerous() {
    if not await questions.confirm_lowering(original, amended) { return false }
  }

  if committee.find(amended.number) != original { return false }
  save_amendment(original, amended)
  true
}

fn save_amendment(original: Defect, amended: Defect) {
  if amended == original {
    minute.write(:unchanged(original.number))
    return
  }

  before = copy committee.entries
  committee.change(it => survey.amend(edit it, amended))
  was = before.first_where(it => it.defect.number == amended.number) else return
  now = committee.entries.first_where(it => it.defect.number == amended.number) else return
  returned =
    queue.opened_since(before, committee.entries).count(it => it.defect.number != amended.number)
  minute.write(:amended(amended.number, was.status, now.status, returned))
}

pub action strike_out(defect: Defect) {
  skip if running

  if defect.is_dangerous() {
    if not await questions.confirm_strike_out(defect) { return }
    if committee.find(defect.number) is none { return }
  }

  save_strike_out(defect)
}

fn save_strike_out(defect: Defect) {
  committee.change(it => revise_plan.strike_out(edit it, defect.number))
  minute.write(:struck_out(defect.number))
  on_table.take_first_in_queue()
  Window.scroll_into_view("minute")
}

pub fn restore(number: Int) {
  committee.change(it => revise_plan.restore(edit it, number))
  minute.write(:restored(number))
}

// Undo and Redo.
import extra/undo
import ../committee
import ../rules/plan { Plan }
import ../rules/revise_plan
import ../survey
import ./minute { Outcome }
import ./on_table

// No step is ever forgotten for being old.
var steps = undo.History<Plan>.new(max_steps: Size.largest())

pub live can_undo = @steps.can_undo()
pub live can_redo = @steps.can_redo()

pub fn record(take before: Plan) { @steps.record(before) }

pub fn forget() { @steps.clear() }

pub fn undo() {
  var earlier = copy committee.plan
  if @steps.undo(edit earlier) { go_to(earlier, :undone) }
}

pub fn redo() {
  var later = copy committee.plan
  if @steps.redo(edit later) { go_to(later, :redone) }
}

// If just one defect differs, or else just one verdict, its repair goes on the table, so that the
// change can be seen.
fn go_to(reached: Plan, outcome: Outcome) {
  revised = revise_plan.differing(committee.defects, survey.revised_by(reached))
  changed = if revised.is_empty() {
    committee.plan.changed_in(reached, committee.defects).map(it => it.number)
  } else {
    revised
  }

  committee.save_from_history(reached)
  minute.clear_year_report()
  minute.write(outcome)
  if changed is [only] { on_table.pick(only) } else { on_table.take_first_in_queue() }
}

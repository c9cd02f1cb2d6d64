// The committee's saved plan, and what's worked out from it. The ways to change it are in actions/.
import storage
import ./rules/defect { Defect }
import ./rules/plan { Plan }
import ./rules/queue { open_entries }
import ./rules/totals { Totals }
import ./state/history
import ./state/minute
import ./survey

live saved = storage.slot("plan", survey.opening_plan, on.outside_change: hear_other_tab())

pub live plan = @saved.value

// A plan was saved but can't be read, so the opening one stands in for it.
pub live is_plan_lost = @saved.is_unreadable and @saved.found is none

pub live is_untouched = @plan == survey.opening_plan
pub live defects = survey.revised_by(@plan)
pub live bills = @plan.bills(@defects)
pub live totals = Totals(@defects, @plan)
pub live entries = queue.entries(@defects, @plan)
pub live open = open_entries(@entries)

// It's none if the defect is struck out, or its addition has been undone.
pub fn find(number: Int) -> Defect? { @defects.first_where(it => it.number == number) }

// Saves a change as one step of the history.
pub fn change<R: Owned>(make_change: pure fn(edit Plan) -> R) -> R {
  before = copy @plan
  answer = @saved.change(make_change)
  if @plan != before {
    history.record(before)
    minute.clear_year_report()
  }

  answer
}

// The same, for a change that needs prices. It's given the survey of the very plan that it edits,
// which is newer than `defects` if another tab has just saved.
pub fn change_with_survey<R: Owned>(make_change: pure fn([Defect], edit Plan) -> R) -> R {
  change(it => make_change(survey.revised_by(it), edit it))
}

// Saves a plan that Undo or Redo has come to, which is no new step.
pub fn save_from_history(reached: Plan) { @saved.set(reached) }

fn hear_other_tab() {
  // Undo would otherwise erase what was done there.
  history.forget()
  minute.clear_year_report()
  minute.write(:changed_elsewhere)
}

// The page's state: the saved plan, the repair that's on the table, and the ways to change them.
import storage
import extra/undo
import ./actions/questions
import ./rules/advice
import ./rules/budgeting { change_budget }
import ./rules/defect { Defect }
import ./rules/plan { Plan }
import ./rules/queue { open_entries }
import ./rules/revising
import ./rules/totals { Totals }
import ./rules/trimming { Trim, make_cuts }
import ./rules/years { Budget, Year, first_year }
import ./state/drawn_year
import ./state/minute { Outcome }
import ./state/on_table
import ./survey

live saved = storage.slot("plan", survey.opening_plan, on.outside_change: forget_history())

pub live plan = @saved.value

// A plan was saved but can't be read, so the opening one stands in for it.
pub live is_plan_lost = @saved.is_unreadable and @saved.found is none

pub live is_untouched = @plan == survey.opening_plan
pub live defects = survey.revised_by(@plan)
pub live bills = @plan.bills(@defects)
pub live totals = Totals(@defects, @plan)
pub live entries = queue.entries(@defects, @plan)
pub live open = open_entries(@entries)

// No step is ever forgotten for being old.
var history = undo.History<Plan>.new(max_steps: Size.largest())

pub live can_undo = @history.can_undo()
pub live can_redo = @history.can_redo()

// It's none if the defect is struck out, or its addition has been undone.
pub fn find(number: Int) -> Defect? { @defects.first_where(it => it.number == number) }

// Gives the repair a year, or defers it if that's none.
pub action decide(shown: Defect, year: Year?) {
  skip if running

  var defect = copy shown
  if defect.is_dangerous() and year != first_year {
    if not await questions.confirm_delay(defect, year) { return }

    // Another tab may have changed the survey while the question was open.
    defect = find(shown.number) else return
  }

  if year is some(chosen) { schedule(defect, chosen) } else { defer(defect) }
  on_table.take_first_in_queue()
}

fn schedule(defect: Defect, year: Year) {
  quote = @plan.quote(@defects, defect, year)
  before = copy @entries
  is_repeated = @plan.year_of(defect.number) == year
  change(it => it.give_year(survey.revised_by(it), defect.number, year))
  if is_repeated {
    minute.write(:kept_year(defect.number, year))
  } else {
    returned = queue.opened_since(before, @entries).size
    minute.write(:given_year(defect.number, year, quote.total, returned))
  }

  drawn_year.choose(year)
}

fn defer(defect: Defect) {
  change(it => it.defer(survey.revised_by(it), defect))
  minute.write(:deferred(defect.number))
}

pub fn reopen(defect: Defect) {
  change(it => it.reopen(defect.number))
  minute.write(:reopened(defect.number))
  on_table.pick(defect.number)
}

pub fn follow_advice() {
  change(it => advice.follow_advice(survey.revised_by(it), edit it))
  minute.write(:advice_followed)
  on_table.take_first_in_queue()
}

// Another tab may have saved a change that this one hasn't drawn yet, and then nothing is deferred.
pub fn defer_listed(shown: Trim) {
  if not change(it => make_cuts(survey.revised_by(it), edit it, shown)) { return }
  minute.write(:list_deferred(shown.year, shown.cuts.size))
  on_table.take_first_in_queue()
}

pub fn set_budget(year: Year, budget: Budget) {
  is_raise = budget > @plan.budget(year)
  before = copy @entries
  change(it => change_budget(survey.revised_by(it), edit it, year, budget))
  if is_raise {
    returns = queue.opened_since(before, @entries).map(entry => entry.defect.number)
    minute.write(:budget_raised(year, budget, returns))
  } else {
    minute.write(:budget_set(year, budget))
  }
}

// Returns the number that it was given, or none if there are no more.
pub fn add(defect: Defect) -> Int? {
  number = try change(it => revising.add(edit it, defect))
  minute.write(:added(number))
  number
}

// Returns false if it wasn't saved, because of a no, or because another tab changed the defect
// while the question was open.
pub fn amend(original: Defect, amended: Defect) -> Bool {
  if original.is_dangerous() and not amended.is_dangerous() {
    if not await questions.confirm_lowering(original, amended) { return false }
  }

  if find(amended.number) != original { return false }
  save_amendment(original, amended)
  true
}

fn save_amendment(original: Defect, amended: Defect) {
  if amended == original {
    minute.write(:unchanged(original.number))
    return
  }

  before = copy @entries
  change(it => revising.amend(survey.defects, edit it, amended))
  was = before.first_where(it => it.defect.number == amended.number) else return
  now = @entries.first_where(it => it.defect.number == amended.number) else return
  returned = queue.opened_since(before, @entries).count(it => it.defect.number != amended.number)
  minute.write(:amended(amended.number, was.status, now.status, returned))
}

pub action strike_out(defect: Defect) {
  skip if running

  if defect.is_dangerous() {
    if not await questions.confirm_strike_out(defect) { return }
    if find(defect.number) is none { return }
  }

  strike(defect)
}

fn strike(defect: Defect) {
  change(it => revising.strike_out(edit it, defect.number))
  minute.write(:struck_out(defect.number))
  on_table.take_first_in_queue()
  Window.scroll_into_view("minute")
}

pub fn restore_defect(number: Int) {
  change(it => revising.restore(edit it, number))
  minute.write(:restored(number))
}

pub action start_over() {
  skip if running

  if await questions.confirm_start_over() { clear_plan() }
}

fn clear_plan() {
  change(it => it = survey.opening_plan)
  minute.clear_text()
  on_table.take_first_in_queue()
  drawn_year.choose(first_year)
}

// Saves a change as one step of the history.
fn change<R: Owned>(make_change: pure fn(edit Plan) -> R) -> R {
  before = copy @plan
  answer = @saved.change(make_change)
  if @plan != before {
    @history.record(before)
    minute.clear_year_report()
  }

  answer
}

pub fn undo() {
  var earlier = copy @plan
  if @history.undo(edit earlier) { restore(earlier, :undone) }
}

pub fn redo() {
  var later = copy @plan
  if @history.redo(edit later) { restore(later, :redone) }
}

// If just one defect differs, or else just one verdict, its repair goes on the table, so that the
// change can be seen.
fn restore(restored: Plan, outcome: Outcome) {
  revised = revising.differing(@defects, survey.revised_by(restored))
  changed = if revised.is_empty() {
    @plan.changed_in(restored, @defects).map(it => it.number)
  } else {
    revised
  }

  @saved.set(restored)
  minute.clear_year_report()
  minute.write(outcome)
  if changed is [only] { on_table.pick(only) } else { on_table.take_first_in_queue() }
}

// Undo would otherwise erase what was done in the other tab.
fn forget_history() {
  @history.clear()
  minute.clear_year_report()
  minute.write(:changed_elsewhere)
}

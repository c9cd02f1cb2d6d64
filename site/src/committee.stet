// The page's state: the saved plan, the repair that's on the table, and the ways to change them.
import storage
import extra/undo
import widgets/dialog
import ./rules/advice { Advice, advice_for }
import ./rules/budgeting { change_budget }
import ./rules/defect { Defect }
import ./rules/plan { Plan }
import ./rules/queue { Entry, open_entries }
import ./rules/revising
import ./rules/totals { Totals }
import ./rules/trimming { Trim, make_cuts }
import ./rules/years { Budget, Year, first_year }
import ./survey
import ./wording

live saved = storage.slot("plan", survey.opening_plan, on.outside_change: forget_history())

pub live plan = @saved.value

// A plan was saved but can't be read, so the opening one stands in for it.
pub live is_plan_lost = @saved.is_unreadable and @saved.found is none

pub live is_untouched = @plan == survey.opening_plan
pub live defects = survey.revised_by(@plan)
pub live bills = @plan.bills(@defects)
pub live totals = Totals(@defects, @plan)
pub live entries = queue.entries(@defects, @plan)
pub live open = open_entries(@entries)

// No step is ever forgotten for being old.
var history = undo.History<Plan>.new(max_steps: Size.largest())

pub live can_undo = @history.can_undo()
pub live can_redo = @history.can_redo()

// Says what the last change did. It's empty until there's been one.
pub var minute = ""

// `returned` has the numbers of the repairs that a raise brought back, in the queue's order.
pub type Report = raised(year: Year, returned: List<Int>) | trimmed(year: Year, deferred: Int)

// What a year's sheet says of the last change. It's none unless that raised the year's budget, or
// deferred its list.
pub var report: Report? = none

// The number of a repair that has been taken out of turn.
var picked: Int? = none

// The repair that's on the table. It's none once the queue is empty.
pub live current: Entry? =
  @entries.first_where(it => it.defect.number == @picked) else @open.first()

pub live suggestion: Advice? = @current.map(it => advice_for(@defects, @plan, it.defect))

var chosen_year: Year = first_year

// The year of a verdict that's being pointed at, which is drawn only for that long.
var previewed_year: Year? = none

pub live drawn_year: Year = @previewed_year else @chosen_year

pub fn show_year(year: Year) { (@chosen_year, @previewed_year) = (year, none) }

pub fn preview(year: Year?) { @previewed_year = year }

// It's none if the defect is struck out, or its addition has been undone.
pub fn find(number: Int) -> Defect? { @defects.first_where(it => it.number == number) }

pub fn pick(number: Int) {
  @picked = number
  if @current?.status is some(:scheduled(year) | :returned(year)) { show_year(year) }
}

// Gives the repair a year, or defers it if that's none.
pub action decide(shown: Defect, year: Year?) {
  skip if running

  var defect = copy shown
  if defect.is_dangerous() and year != first_year {
    if not await confirm_delay(defect, year) { return }

    // Another tab may have changed the survey while the question was open.
    defect = find(shown.number) else return
  }

  if year is some(chosen) { schedule(defect, chosen) } else { defer(defect) }
  @picked = none
}

fn confirm_delay(defect: Defect, year: Year?) -> Bool {
  await dialog.confirm(
    "Leave a dangerous defect?",
    detail: "No. {defect.number}, {defect.title}, could hurt someone. It should be made safe in {first_year}.",
    accept: if year is some(later) { "Leave it until {later}" } else { "Defer it anyway" },
    is_destructive: true,
  )
}

fn schedule(defect: Defect, year: Year) {
  quote = @plan.quote(@defects, defect, year)
  before = copy @entries
  is_repeated = @plan.year_of(defect.number) == year
  change(it => it.give_year(survey.revised_by(it), defect.number, year))
  @minute = if is_repeated {
    "No. {defect.number} stays in {year}."
  } else {
    wording.minute_of(defect, quote, queue.opened_since(before, @entries).size)
  }

  show_year(year)
}

fn defer(defect: Defect) {
  change(it => it.defer(survey.revised_by(it), defect))
  @minute = "No. {defect.number} is deferred."
}

pub fn reopen(defect: Defect) {
  change(it => it.reopen(defect.number))
  @minute = "No. {defect.number} is back in the queue."
  pick(defect.number)
}

pub fn follow_advice() {
  change(it => advice.follow_advice(survey.revised_by(it), edit it))
  @minute = "The suggestions were followed for the rest of the queue. One Undo takes them all back."
  @picked = none
}

// Another tab may have saved a change that this one hasn't drawn yet, and then nothing is deferred.
pub fn defer_listed(shown: Trim) {
  if not change(it => make_cuts(survey.revised_by(it), edit it, shown)) { return }
  @minute = wording.deferred_from(shown.year, shown.cuts.size)
  @report = :trimmed(shown.year, shown.cuts.size)
  @picked = none
}

pub fn set_budget(year: Year, budget: Budget) {
  is_raise = budget > @plan.budget(year)
  before = copy @entries
  change(it => change_budget(survey.revised_by(it), edit it, year, budget))
  @minute = "The budget for {year} is now {wording.pounds(budget)}."
  if is_raise {
    returned = queue.opened_since(before, @entries).map(entry => entry.defect.number)
    @minute += " {wording.came_back(returned.size)}"
    @report = :raised(year, returned)
  }
}

// Returns the number that it was given, or none if there are no more.
pub fn add(defect: Defect) -> Int? {
  number = try change(it => revising.add(edit it, defect))
  @minute = "No. {number} is added, and awaits a verdict."
  number
}

// Returns false if it wasn't saved, because of a no, or because another tab changed the defect
// while the question was open.
pub fn amend(original: Defect, amended: Defect) -> Bool {
  if original.is_dangerous() and not amended.is_dangerous() {
    if not await confirm_lowering(original, amended) { return false }
  }

  if find(amended.number) != original { return false }
  save_amendment(original, amended)
  true
}

fn confirm_lowering(original: Defect, amended: Defect) -> Bool {
  await dialog.confirm(
    "Is it no longer dangerous?",
    detail: "No. {original.number}, {original.title}, is marked as able to hurt someone. It would no longer be due in {first_year}.",
    accept: "Make it {amended.urgency.name}",
    is_destructive: true,
  )
}

fn save_amendment(original: Defect, amended: Defect) {
  if amended == original {
    @minute = "No. {original.number} is unchanged."
    return
  }

  before = copy @entries
  change(it => revising.amend(survey.defects, edit it, amended))
  was = before.first_where(it => it.defect.number == amended.number) else return
  now = @entries.first_where(it => it.defect.number == amended.number) else return
  returned = queue.opened_since(before, @entries).count(it => it.defect.number != amended.number)
  @minute = wording.minute_of_amendment(amended.number, was.status, now.status, returned)
}

pub action strike_out(defect: Defect) {
  skip if running

  if defect.is_dangerous() {
    if not await confirm_strike(defect) { return }
    if find(defect.number) is none { return }
  }

  strike(defect)
}

fn confirm_strike(defect: Defect) -> Bool {
  await dialog.confirm(
    "Strike out a dangerous defect?",
    detail: "No. {defect.number}, {defect.title}, could hurt someone. Once it's struck out, no money is kept for it.",
    accept: "Strike it out",
    is_destructive: true,
  )
}

fn strike(defect: Defect) {
  change(it => revising.strike_out(edit it, defect.number))
  @minute = "No. {defect.number} is struck out. It can be restored from the register."
  @picked = none
  Window.scroll_into_view("minute")
}

pub fn restore_defect(number: Int) {
  change(it => revising.restore(edit it, number))
  @minute = "No. {number} is restored, and awaits a verdict."
}

pub action start_over() {
  skip if running

  detail = "Every verdict and budget goes back to how the survey left it. The original survey is "
    + "restored too, which takes back every defect that was added, amended or struck out."
  if await dialog.confirm(
    "Start over?",
    detail: detail,
    accept: "Clear the plan",
    is_destructive: true,
  ) {
    clear_plan()
  }
}

fn clear_plan() {
  change(it => it = survey.opening_plan)
  (@minute, @picked) = ("", none)
  show_year(first_year)
}

// Saves a change as one step of the history.
fn change<R: Owned>(make_change: pure fn(edit Plan) -> R) -> R {
  before = copy @plan
  answer = @saved.change(make_change)
  if @plan != before {
    @history.record(before)
    @report = none
  }

  answer
}

pub fn undo() {
  var earlier = copy @plan
  if @history.undo(edit earlier) { restore(earlier, "The last change was undone.") }
}

pub fn redo() {
  var later = copy @plan
  if @history.redo(edit later) { restore(later, "The change was made again.") }
}

// If just one defect differs, or else just one verdict, its repair goes on the table, so that the
// change can be seen.
fn restore(restored: Plan, minute: Str) {
  revised = revising.differing(@defects, survey.revised_by(restored))
  changed = if revised.is_empty() {
    @plan.changed_in(restored, @defects).map(it => it.number)
  } else {
    revised
  }

  @saved.set(restored)
  (@minute, @report) = (minute, none)
  if changed is [only] { pick(only) } else { @picked = none }
}

// Undo would otherwise erase what was done in the other tab.
fn forget_history() {
  @history.clear()
  (@minute, @report) = ("The plan was changed in another tab.", none)
}

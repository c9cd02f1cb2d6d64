// What the page says of the last change. All of those sentences are here.
import ../rules/queue { Status }
import ../rules/years { Budget, Year }
import ../wording { pounds }

// `returned` counts the other repairs that came back, and `returns` has their numbers, in the
// queue's order.
pub type Outcome =
  | given_year(number: Int, year: Year, price: Int, returned: Int)
  | kept_year(number: Int, year: Year)
  | deferred(number: Int)
  | reopened(number: Int)
  | advice_followed
  | budget_set(year: Year, budget: Budget)
  | budget_raised(year: Year, budget: Budget, returns: List<Int>)
  | list_deferred(year: Year, count: Int)
  | added(number: Int)
  | amended(number: Int, was: Status, now: Status, returned: Int)
  | unchanged(number: Int)
  | struck_out(number: Int)
  | restored(number: Int)
  | undone
  | redone
  | changed_elsewhere

// The line above the drawing. It's empty until there's been a change, and after starting over.
pub var text = ""

// A raise or a deferred list is reported on its year's sheet too, until the plan changes again.
pub var year_report: Outcome? = none

pub fn write(outcome: Outcome) {
  @text = text_of(outcome)
  if outcome is :budget_raised(_, _, _) | :list_deferred(_, _) { @year_report = outcome }
}

pub fn clear_text() { @text = "" }

pub fn clear_year_report() { @year_report = none }

fn text_of(outcome: Outcome) -> Text {
  match outcome {
    :given_year(number, year, price, returned) => verdict_text(number, year, price, returned)
    :kept_year(number, year) => "No. {number} stays in {year}."
    :deferred(number) => "No. {number} is deferred."
    :reopened(number) => "No. {number} is back in the queue."
    :advice_followed =>
      "The suggestions were followed for the rest of the queue. One Undo takes them all back."
    :budget_set(year, budget) => budget_text(year, budget)
    :budget_raised(year, budget, returns) => "{budget_text(year, budget)} {came_back(returns.size)}"
    :list_deferred(year, count) => deferred_from(year, count)
    :added(number) => "No. {number} is added, and awaits a verdict."
    :amended(number, was, now, returned) => amendment_text(number, was, now, returned)
    :unchanged(number) => "No. {number} is unchanged."
    :struck_out(number) => "No. {number} is struck out. It can be restored from the register."
    :restored(number) => "No. {number} is restored, and awaits a verdict."
    :undone => "The last change was undone."
    :redone => "The change was made again."
    :changed_elsewhere => "The plan was changed in another tab."
  }
}

fn verdict_text(number: Int, year: Year, price: Int, returned: Int) -> Text {
  verdict = "No. {number} goes in {year}, and adds {pounds(price)}."
  if returned == 0 { return verdict }
  "{verdict} Its scaffold brings back {returned.with_noun("deferred repair", "deferred repairs")}."
}

fn budget_text(year: Year, budget: Budget) -> Text {
  "The budget for {year} is now {pounds(budget)}."
}

fn amendment_text(number: Int, was: Status, now: Status, returned: Int) -> Text {
  outcome = match (was, now) {
    (_, :scheduled(year)) => "stays in {year}"
    (_, :returned(year)) => "is still in the queue as cheap in {year}"
    (_, :deferred) => "stays deferred"
    (:scheduled(year), :waiting) => "leaves {year} to await a verdict again"
    (:deferred | :returned(_), :waiting) => "awaits a verdict afresh"
    (:waiting, :waiting) => "still awaits a verdict"
  }

  others = if returned == 0 {
    "No other repair"
  } else {
    returned.with_noun("other repair", "other repairs")
  }

  "No. {number} is amended, and {outcome}. {others} came back."
}

pub fn came_back(count: Int) -> Text {
  if count == 0 { return "No deferred repair came back." }
  "{count.with_noun("deferred repair", "deferred repairs")} came back."
}

pub fn deferred_from(year: Year, count: Int) -> Text {
  "{count.with_noun("repair was", "repairs were")} deferred from {year}."
}

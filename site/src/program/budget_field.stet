// The field in which a year's budget is typed, and what came of typing it.
import ../actions/budget_actions
import ../committee
import ../rules/years { Budget, Year }
import ../screens
import ../state/minute
import ../sums { read_pounds }

pub view BudgetField(year: Year) {
  live budget = committee.plan.budget(year)
  var is_refused = false

  // What was refused stays to be corrected, but only until the field is left.
  var mistake: Text? = none

  task forget_refusal {
    restart on @budget

    (@is_refused, @mistake) = (false, none)
  }

  fn enter(typed: Str) {
    pounds = read_budget(typed)
    @is_refused = pounds is none
    @mistake = if @is_refused { typed } else { none }
    if pounds is some(chosen) { budget_actions.set_budget(year, chosen) }
  }

  <label>
    "Budget £"
    <input
      aria-label="Budget for {year}"
      aria-invalid={@mistake is not none}
      inputmode="numeric"
      value={@mistake else @budget.with_commas()}
      on.change={enter(value)}
      on.blur={@mistake = none}
    />
  </label>
  <div class="notice" role="status">
    if @is_refused {
      <p class="refusal" role="alert">"A budget has to be whole pounds from £0 to £999,999,999."</p>
    } else if minute.year_report is some(:budget_raised(raised, _, returns)) and raised == year {
      <Returns numbers={returns}/>
    }
  </div>
}

view Returns(numbers: List<Int>) {
  <p>{minute.came_back(numbers.size)}</p>
  if numbers.first() is some(first) {
    <button class="primary small" on.click={screens.take_up(first)}>
      if numbers.size == 1 { "Decide it" } else { "Decide them" }
    </button>
  }
}

fn read_budget(typed: Str) -> Budget? { Budget.of(try read_pounds(typed)) }

// The field in which a year's budget is typed.
import ../committee
import ../rules/years { Budget, Year }

pub view BudgetField(year: Year) {
  live budget = committee.plan.budget(year)
  var is_refused = false

  // What was refused stays to be corrected, but only until the field is left.
  var mistake: Text? = none

  task forget_refusal {
    restart on @budget

    (@is_refused, @mistake) = (false, none)
  }

  fn enter(typed: Str) {
    pounds = read_budget(typed)
    @is_refused = pounds is none
    @mistake = if @is_refused { typed } else { none }
    if pounds is some(chosen) { committee.set_budget(year, chosen) }
  }

  <label>
    "Budget £"
    <input
      aria-label="Budget for {year}"
      aria-invalid={@mistake is not none}
      inputmode="numeric"
      value={@mistake else @budget.with_commas()}
      on.change={enter(value)}
      on.blur={@mistake = none}
    />
  </label>
  if @is_refused {
    <p class="notice refusal" role="alert">
      "A budget has to be whole pounds from £0 to £999,999,999."
    </p>
  }
}

// A comma that's out of place is refused, since "500,00" may well have lost a digit.
fn read_budget(typed: Str) -> Budget? {
  sum = (typed.trim().strip_prefix("£") else typed).trim()
  digits = sum.replace(",", "")
  if sum != digits and sum != digits.with_commas() { return none }
  Budget.of(try digits.to_int())
}

// Changing a year's budget, and the deferred repairs that a raise brings back.
import ./advice { advice_for, price_in }
import ./defect { Defect, are_numbered_apart }
import ./plan { Plan }
import ./queue { entries, is_in_queue }
import ./years { Budget, Year }

part proofs/budgeting

pub fn change_budget(survey: [Defect], edit plan: Plan, year: Year, pounds: Budget) {
  proved require are_numbered_apart(survey)
  claim every it: Year {
    plan.budget(it) == if it == year { pounds } else { (old plan).budget(it) }
  }

  // A raise takes away the verdicts of just the deferred repairs that it gives a new chance. Every
  // other verdict is as it was, down to the prices that a deferral keeps.
  claim every defect in survey {
    if pounds > (old plan).budget(year)
        and is_put_away(survey, old plan, defect)
        and has_new_chance(survey, old plan, (old plan).with_budget(year, pounds), defect, year) {
      not plan.verdicts.has(defect.number)
    } else {
      plan.verdicts.get(defect.number) == (old plan).verdicts.get(defect.number)
    }
  }

  // No repair's year changes, and no price or total.
  claim every number: Int { plan.year_of(number) == (old plan).year_of(number) }
  claim every it: Year { plan.cost_in(survey, it) == (old plan).cost_in(survey, it) }
  claim every defect in survey {
    every it: Year {
      price_in(survey, plan, defect, it) == price_in(survey, old plan, defect, it)
    }
  }

  // The committee is never asked again about a danger, or a repair that no year can pay for.
  claim every defect in survey {
    if is_in_queue(survey, plan, defect) and not is_in_queue(survey, old plan, defect) {
      defect.urgency != :dangerous and any it: Year { plan.left_after(survey, defect, it) >= 0 }
    }
  }

  start = copy plan
  plan = start.with_budget(year, pounds)
  is_raise = pounds > start.budget(year)
  returning = if is_raise { newly_suggested(survey, start, plan, year) } else { [] }
  spec changed = plan
  reopen_all(edit plan, returning)

  prove every it in survey {
    returning.any(other => other.number == it.number) == returning.has(it)
  }

  proof same_years_same_prices(survey, start, plan)
  proof same_years_same_prices(survey, changed, plan)

  prove every it in survey {
    if returning.has(it) {
      it.urgency != :dangerous
        and advice_for(survey, changed, it).year() is some(suggested)
        and plan.left_after(survey, it, suggested) >= 0
    }
  }
}

fn reopen_all(edit plan: Plan, repairs: [Defect]) {
  claim plan.budgets == (old plan).budgets
  claim every number: Int {
    plan.verdicts.get(number)
      == if repairs.any(it => it.number == number) { none } else { (old plan).verdicts.get(number) }
  }

  for defect in repairs { plan.reopen(defect.number) }
}

// It's deferred, and no scaffold has brought it back.
spec fn is_put_away(survey: [Defect], plan: Plan, defect: Defect) -> Bool {
  plan.year_of(defect.number) is none and not is_in_queue(survey, plan, defect)
}

// Its suggestion turns from Defer to a year, or it's urgent and moves to the raised year from
// another.
spec fn has_new_chance(
  survey: [Defect],
  before: Plan,
  after: Plan,
  defect: Defect,
  raised: Year,
) -> Bool {
  now = advice_for(survey, after, defect).year()
  was = advice_for(survey, before, defect).year() else return now is not none
  defect.urgency == :urgent and was != raised and now == raised
}

// These are all found before any is reopened, since an urgent repair in the queue has money kept
// for it, and would change the others' suggestions.
fn newly_suggested(survey: [Defect], before: Plan, after: Plan, raised: Year) -> List<Defect> {
  claim every it in result { survey.has(it) }
  claim every it in survey {
    result.has(it)
      == (is_put_away(survey, before, it) and has_new_chance(survey, before, after, it, raised))
  }

  deferred = entries(survey, before).filter(it => it.status == :deferred).map(it => it.defect)
  deferred.filter(it => match advice_for(survey, before, it).year() {
    none => advice_for(survey, after, it).year() is not none
    some(year) =>
      it.urgency == :urgent and year != raised and advice_for(survey, after, it).year() == raised
  })
}

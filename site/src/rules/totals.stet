// The whole program's figures, over all five years.
import ./bill { Bill }
import ./costs { hire_of, reaches_of }
import ./defect { Defect }
import ./plan { Plan }
import ./years { Year, years }

part proofs/totals

// `access` is the part of `cost` that's scaffold, and `saved` is how much more it would be
// unshared.
pub data Totals { repairs: Int, cost: Int, access: Int, saved: Int, years_over_budget: Int }

pub fn Totals.new(survey: [Defect], plan: Plan) -> Totals {
  // Each repair that has a year is counted once, whichever year that is.
  spec planned = survey.filter(it => plan.year_of(it.number) is not none)
  claim result.repairs == planned.size
  claim result.cost == years.sum(year => plan.cost_in(survey, year))
  claim result.access == years.sum(year => hire_of(reaches_of(plan.jobs_in(survey, year))))
  claim result.saved == planned.sum(job => hire_of([job.reach()])) - result.access
  claim result.years_over_budget
    == years.count(year => plan.cost_in(survey, year) > plan.budget(year))

  bills = plan.bills(survey)
  proof bills_add_up(survey, plan, bills)
  Totals {
    repairs: bills.sum(bill => bill.lines.size),
    cost: bills.sum(bill => bill.total),
    access: bills.sum(bill => bill.access),
    saved: bills.sum(bill => bill.saved_by_sharing()),
    years_over_budget: bills.count(bill => bill.total > plan.budget(bill.year)),
  }
}

// Keeps lesser repairs from taking the money that dangerous and urgent ones are going to need.
import ./bill { Bill }
import ./costs { cost_of }
import ./defect { Defect }
import ./plan { Plan }
import ./queue { entries, open_entries }
import ./years { Year, first_year, years }

// The years that can take this repair and leave the pressing ones no shorter of money. A danger
// counts even if it's deferred, since the advice is still to do it, and it may return.
pub fn harmless_years(survey: [Defect], plan: Plan, defect: Defect) -> List<Year> {
  claim if result.has(first_year) {
    cost_of(with_dangers(survey, plan, defect), first_year) <= plan.budget(first_year)
  }

  // The dangers are checked by themselves too, so that an urgent repair can't take their place.
  var harmless = years_beside_pressing(survey, plan, defect)
  if not fits_beside_dangers(survey, plan, defect) { harmless.retain(year => year != first_year) }
  harmless
}

fn years_beside_pressing(survey: [Defect], plan: Plan, defect: Defect) -> List<Year> {
  var without = copy plan
  without.reopen(defect.number)
  open = open_entries(entries(survey, without)).map(entry => entry.defect)
  pressing = survey.filter(it => it.is_dangerous()) + open.filter(it => it.urgency == :urgent)
  short_now = shortfall(survey, without, pressing)

  years.filter(year => {
    var trial = copy without
    trial.schedule(defect.number, year)
    shortfall(survey, trial, pressing) <= short_now
  })
}

fn fits_beside_dangers(survey: [Defect], plan: Plan, defect: Defect) -> Bool {
  claim result
    == (cost_of(with_dangers(survey, plan, defect), first_year) <= plan.budget(first_year))

  jobs = survey.filter(
    it => it.number == defect.number
      or if plan.year_of(it.number) is some(year) { year == first_year } else { it.is_dangerous() }
  )
  Bill(first_year, jobs).total <= plan.budget(first_year)
}

// The first year's jobs, with this repair and every danger that has no year.
pub spec fn with_dangers(survey: [Defect], plan: Plan, defect: Defect) -> [Defect] {
  survey.filter(
    it => it.number == defect.number
      or plan.year_of(it.number) == first_year
      or (it.urgency == :dangerous and plan.year_of(it.number) is none)
  )
}

// Pencils in those of these repairs that have no year, each as late as it can go and still be in
// time. Returns how far over their budgets the years would then be.
fn shortfall(survey: [Defect], plan: Plan, repairs: [Defect]) -> Int {
  var penciled = copy plan
  for repair in repairs {
    if penciled.year_of(repair.number) is not none { continue }
    in_time = years.filter(year => year <= repair.urgency.due)
    latest = in_time.last_where(year => penciled.quote(survey, repair, year).left >= 0)
    penciled.schedule(repair.number, latest else first_year)
  }

  penciled.bills(survey).sum(bill => max(0, bill.total - penciled.budget(bill.year)))
}

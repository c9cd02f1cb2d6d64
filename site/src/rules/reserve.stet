// Keeps lesser repairs from taking the money that dangerous and urgent ones are going to need.
import ./defect { Defect }
import ./plan { Plan }
import ./queue { entries, open_entries }
import ./years { Year, first_year, years }

// The years that can take this repair and leave the open pressing ones no shorter of money.
pub fn harmless_years(survey: [Defect], plan: Plan, defect: Defect) -> List<Year> {
  var without = copy plan
  without.reopen(defect.number)
  open = open_entries(entries(survey, without)).map(entry => entry.defect)
  dangers = open.filter(it => it.is_dangerous())
  pressing = open.filter(it => it.is_pressing())
  if pressing.is_empty() { return years }

  // The dangers are checked by themselves too, so that an urgent repair can't take their place.
  (for_dangers, for_all) =
    (shortfall(survey, without, dangers), shortfall(survey, without, pressing))
  years.filter(year => {
    var trial = copy without
    trial.schedule(defect.number, year)
    shortfall(survey, trial, dangers) <= for_dangers
      and shortfall(survey, trial, pressing) <= for_all
  })
}

// The first year's jobs, with this repair and every danger that has no year.
pub spec fn with_dangers(survey: [Defect], plan: Plan, defect: Defect) -> [Defect] {
  survey.filter(
    it => it.number == defect.number
      or plan.year_of(it.number) == first_year
      or (it.urgency == :dangerous and plan.year_of(it.number) is none)
  )
}

// Pencils in those of these repairs that have no year, each as late as it can go and still be in
// time. Returns how far over their budgets the years would then be.
fn shortfall(survey: [Defect], plan: Plan, repairs: [Defect]) -> Int {
  var penciled = copy plan
  for repair in repairs {
    if penciled.year_of(repair.number) is not none { continue }
    in_time = years.filter(year => year <= repair.urgency.due)
    latest = in_time.last_where(year => penciled.quote(survey, repair, year).left >= 0)
    penciled.schedule(repair.number, latest else first_year)
  }

  penciled.bills(survey).sum(bill => max(0, bill.total - penciled.budget(bill.year)))
}

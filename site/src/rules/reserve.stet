// Keeps lesser repairs from taking the money that dangerous and urgent ones are going to need.
import ./bill { Bill }
import ./costs { cost_of }
import ./defect { Defect, Urgency }
import ./plan { Plan }
import ./queue { entries, open_entries }
import ./scaffold { Scaffold }
import ./years { Year, first_year, years }

// The years that can take this repair and leave the pressing ones no shorter of money. A danger
// counts even if it's deferred, since the advice is still to do it, and it may return.
pub fn harmless_years(survey: [Defect], plan: Plan, defect: Defect) -> List<Year> {
  claim if result.has(first_year) {
    cost_of(with_dangers(survey, plan, defect), first_year) <= plan.budget(first_year)
  }

  // The dangers are checked by themselves too, so that an urgent repair can't take their place.
  var harmless = years_beside_pressing(survey, plan, defect)
  if not fits_beside_dangers(survey, plan, defect) { harmless.retain(year => year != first_year) }
  harmless
}

fn years_beside_pressing(survey: [Defect], plan: Plan, defect: Defect) -> List<Year> {
  var without = copy plan
  without.reopen(defect.number)
  pressing = repairs_to_provide_for(survey, without)
  short_now = shortfall(survey, without, pressing)

  // An urgent repair that can't be in time still comes before lesser ones in the years after.
  with_overdue = pencil_in(survey, without, pressing, may_be_late: true)
  unclaimed = years.filter(
    year => defect.is_pressing()
      or year <= Urgency.urgent.due
      or with_overdue.quote(survey, defect, year).left >= 0
  )

  unclaimed.filter(year => {
    var trial = copy without
    trial.schedule(defect.number, year)
    shortfall(survey, trial, pressing) <= short_now
  })
}

// Every danger, and then each urgent repair in the queue that some year could pay for beside them.
fn repairs_to_provide_for(survey: [Defect], plan: Plan) -> List<Defect> {
  dangers = survey.filter(it => it.is_dangerous())
  var by_year = tallies(survey, plan)
  for danger in dangers {
    if plan.year_of(danger.number) is none { by_year[0].add(danger) }
  }

  open = open_entries(entries(survey, plan)).map(entry => entry.defect)
  urgent = open.filter(it => it.urgency == :urgent)
  dangers + urgent.filter(it => by_year.any(tally => tally.can_pay_for(it)))
}

fn fits_beside_dangers(survey: [Defect], plan: Plan, defect: Defect) -> Bool {
  claim result
    == (cost_of(with_dangers(survey, plan, defect), first_year) <= plan.budget(first_year))

  jobs = survey.filter(
    it => it.number == defect.number
      or if plan.year_of(it.number) is some(year) { year == first_year } else { it.is_dangerous() }
  )
  Bill(first_year, jobs).total <= plan.budget(first_year)
}

// The first year's jobs, with this repair and every danger that has no year.
pub spec fn with_dangers(survey: [Defect], plan: Plan, defect: Defect) -> [Defect] {
  survey.filter(
    it => it.number == defect.number
      or plan.year_of(it.number) == first_year
      or (it.urgency == :dangerous and plan.year_of(it.number) is none)
  )
}

// How far over their budgets the years would be, if all of these repairs were done in time.
fn shortfall(survey: [Defect], plan: Plan, repairs: [Defect]) -> Int {
  penciled = pencil_in(survey, plan, repairs)
  overspent = tallies(survey, penciled).filter(tally => tally.left < 0)

  // Even a repair that adds nothing is never suggested for such a year, so each counts for a pound.
  stranded = repairs.count(it => overspent.any(tally => penciled.year_of(it.number) == tally.year))
  overspent.sum(tally => -tally.left) + stranded
}

// Gives each of these repairs that has no year the last one that's in time and can pay for it.
// Failing that, an urgent one that may be late gets the first that can pay. The rest overspend the
// first year.
fn pencil_in(survey: [Defect], plan: Plan, repairs: [Defect], may_be_late: Bool = false) -> Plan {
  var penciled = copy plan, by_year = tallies(survey, plan)
  for repair in repairs {
    if penciled.year_of(repair.number) is not none { continue }
    due = repair.urgency.due
    var choices = years.filter(year => year <= due).reversed()
    if may_be_late and not repair.is_dangerous() { choices += years.filter(year => year > due) }
    chosen =
      choices.first_where(year => by_year[year - first_year].can_pay_for(repair)) else first_year
    penciled.schedule(repair.number, chosen)
    by_year[chosen - first_year].add(repair)
  }

  penciled
}

// What a year has left as jobs are added to it. The committee can make hundreds of repairs urgent,
// and working out a whole bill for each would take minutes.
data Tally { year: Year, left: Int, scaffold: Scaffold }

fn tallies(survey: [Defect], plan: Plan) -> List<Tally> {
  var by_year = years.map(year => Tally { year, left: plan.budget(year), scaffold: Scaffold() })
  for job in survey {
    if plan.year_of(job.number) is some(year) { by_year[year - first_year].add(job) }
  }

  by_year
}

fn Tally.price_of(self, job: Defect) -> Int {
  job.work_in(@year) + @scaffold.extra_for(job.reach())
}

fn Tally.can_pay_for(self, job: Defect) -> Bool { @price_of(job) <= @left }

fn Tally.add(edit self, job: Defect) {
  @left -= @price_of(job)
  @scaffold.extend(job.reach())
}

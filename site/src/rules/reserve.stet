// Keeps a suggestion from taking the money that dangerous and urgent repairs are going to need.
// The years that one repair may be suggested are found in these steps:
//
// 1. Take away its own verdict, so that it's judged as if it had none.
// 2. Start a trial of the plan, with every danger that has no year in the first.
// 3. Find the urgent repairs in the queue that some year of that trial could pay for. Money is kept
//    for these and for the dangers, which together are the pressing repairs.
// 4. Fit the urgent ones into the years that are in time, and measure how short of money that is.
// 5. Fit them in afresh, now letting those that can't be in time be late.
// 6. Allow each year that passes three tests. The repair has to leave enough for the dangers, leave
//    enough for the late repairs of step 5, and make the shortfall of step 4 no worse.
import ./bill { Bill }
import ./costs { cost_of }
import ./defect { Defect, Urgency }
import ./plan { Plan }
import ./queue { entries, open_entries }
import ./scaffold { Scaffold }
import ./years { Year, first_year, years }

// An urgent repair tries the years in these orders: backward from when it's due, which leaves the
// earlier money free, and then forward.
const timely_years: List<Year> = years.filter(year => year <= Urgency.urgent.due).reversed()
const late_years: List<Year> = years.filter(year => year > Urgency.urgent.due)

// The years that can take this repair and leave the pressing ones no shorter of money.
pub fn harmless_years(survey: [Defect], plan: Plan, defect: Defect) -> List<Year> {
  claim if result.has(first_year) {
    cost_of(with_dangers(survey, plan, defect), first_year) <= plan.budget(first_year)
  }

  var undecided = copy plan
  undecided.reopen(defect.number)
  trial = Trial(survey, undecided)
  urgent = urgent_in_queue(survey, undecided).filter(it => trial.has_a_year_for(it))
  pressing = survey.filter(it => it.is_dangerous()) + urgent
  short_now = trial.fitting_in(urgent, timely_years).shortfall(pressing)
  with_late = trial.fitting_in(urgent, timely_years + late_years)
  other_urgent = urgent.filter(it => it.number != defect.number)

  years
    .filter(year => year != first_year or fits_beside_dangers(survey, plan, defect))
    .filter(year => fits_beside_late_repairs(with_late, defect, year))
    .filter(year => {
      var tried = copy undecided
      tried.pencil_in(defect.number, year)
      Trial(survey, tried).fitting_in(other_urgent, timely_years).shortfall(pressing) <= short_now
    })
}

// A danger with no year counts in the first even if it's deferred, since the advice is still to do
// it, and it may return.
fn presumed_year(plan: Plan, repair: Defect) -> Year? {
  if plan.year_of(repair.number) is some(year) { return year }
  if repair.is_dangerous() { first_year } else { none }
}

fn urgent_in_queue(survey: [Defect], plan: Plan) -> List<Defect> {
  open_entries(entries(survey, plan)).map(entry => entry.defect).filter(it => it.urgency == :urgent)
}

// The shortfall treats all pressing repairs alike, so it wouldn't stop an urgent one from taking a
// danger's place.
fn fits_beside_dangers(survey: [Defect], plan: Plan, defect: Defect) -> Bool {
  claim result
    == (cost_of(with_dangers(survey, plan, defect), first_year) <= plan.budget(first_year))

  jobs = survey.filter(it => it.number == defect.number or presumed_year(plan, it) == first_year)
  Bill(first_year, jobs).total <= plan.budget(first_year)
}

// The first year's jobs, with this repair and every danger that has no year.
pub spec fn with_dangers(survey: [Defect], plan: Plan, defect: Defect) -> [Defect] {
  survey.filter(
    it => it.number == defect.number
      or plan.year_of(it.number) == first_year
      or (it.urgency == :dangerous and plan.year_of(it.number) is none)
  )
}

// An urgent repair that can't be in time still comes before lesser ones in the years after.
fn fits_beside_late_repairs(with_late: Trial, defect: Defect, year: Year) -> Bool {
  defect.is_pressing() or not late_years.has(year) or with_late.can_pay_for(defect, year)
}

// The five years as repairs are tried in them. It keeps running tallies, since the committee can
// make hundreds of repairs urgent, and working out a whole bill for each would take minutes.
data Trial { tallies: List<Tally> }

// `left` is what the year's budget has after its `jobs`, which are known by their numbers.
data Tally { year: Year, left: Int, scaffold: Scaffold = Scaffold(), jobs: List<Int> = [] }

fn Trial.new(survey: [Defect], plan: Plan) -> Trial {
  var trial = Trial { tallies: years.map(year => Tally { year, left: plan.budget(year) }) }
  for job in survey {
    if presumed_year(plan, job) is some(year) { trial.add(job, year) }
  }

  trial
}

// These repairs have no year yet. Each in turn gets the first of `choices` that can pay for it, or
// else overspends the first year.
fn Trial.fitting_in(self, repairs: [Defect], choices: [Year]) -> Trial {
  var trial = copy self
  for repair in repairs {
    chosen = choices.first_where(year => trial.can_pay_for(repair, year)) else first_year
    trial.add(repair, chosen)
  }

  trial
}

// How far the years are over their budgets, plus £1 for each pressing repair in a year that's over.
//
// The £1 catches a harm that costs no money. Say that 2027 is overspent, and an urgent repair would
// be free there, since its work is £0 and its scaffold stands. If a lesser repair takes the money
// that it needs in 2028, it falls back to 2027, and the overspend is no larger. Yet it has lost its
// year, since an overspent one is never suggested for it.
fn Trial.shortfall(self, pressing: [Defect]) -> Int {
  @tallies.sum(tally => {
    if tally.left >= 0 { return 0 }
    stranded = pressing.count(it => tally.jobs.has(it.number))
    tally.left.abs() + stranded
  })
}

fn Trial.has_a_year_for(self, job: Defect) -> Bool { years.any(year => @can_pay_for(job, year)) }

fn Trial.can_pay_for(self, job: Defect, year: Year) -> Bool {
  tally = @tallies[year - first_year]
  tally.price_of(job) <= tally.left
}

fn Trial.add(edit self, job: Defect, year: Year) {
  edit tally = @tallies[year - first_year]
  tally.left -= tally.price_of(job)
  tally.scaffold.extend(job.reach())
  tally.jobs.push(job.number)
}

fn Tally.price_of(self, job: Defect) -> Int {
  job.work_in(@year) + @scaffold.extra_for(job.reach())
}

// Which repairs to defer when a year is over its budget.
import ./defect { Defect }
import ./plan { Plan }
import ./scaffold { Scaffold }
import ./years { Budget, Year }

// `saving` is what the year saves by it, once the cuts before it have been made.
pub data Cut { defect: Defect, saving: Int }

// `total` is what the year would cost after all the cuts.
pub data Trim { year: Year, cuts: List<Cut>, total: Int }

// It's none if the year is within its budget.
pub fn trim_for(survey: [Defect], plan: Plan, year: Year) -> Trim? {
  jobs = survey.filter(it => plan.year_of(it.number) == year)
  budget = plan.budget(year)
  if total_of(jobs, year) <= budget { return none }

  taken = take_out(jobs, year, budget)
  itemize(jobs, year, still_unpaid(jobs, year, budget, taken))
}

// Defers the repairs of a list that was shown. It returns false, and defers none, if that's no
// longer the year's list.
pub fn make_cuts(survey: [Defect], edit plan: Plan, shown: Trim) -> Bool {
  if trim_for(survey, plan, shown.year) != shown { return false }
  for cut in shown.cuts { plan.defer(survey, cut.defect) }
  true
}

// It stops short of the budget if only dangers are left.
fn take_out(jobs: [Defect], year: Year, budget: Budget) -> List<Defect> {
  var taken = List<Defect>()
  loop {
    staying = without(jobs, taken)
    if total_of(staying, year) <= budget { return taken }
    taken.push(next_to_go(staying, year) else return taken)
  }
}

// A dangerous defect is never suggested for deferral, even if nothing else would save enough.
fn next_to_go(jobs: [Defect], year: Year) -> Defect? {
  // What comes down with a job is the scaffold that it shares with no other.
  shared = Scaffold.shared_by(jobs.map(job => job.reach()))
  jobs
    .filter(job => not job.is_dangerous())
    .max_by(
      job => (
        Int(job.urgency),
        -job.worsening.percent,
        job.work_in(year) + shared.extra_for(job.reach()),
        job.number,
      )
    )
}

// Goes back through those that were taken out, and keeps in the year each that it can pay for.
fn still_unpaid(jobs: [Defect], year: Year, budget: Budget, taken: [Defect]) -> List<Defect> {
  var unpaid: List<Defect> = taken
  for at in reverse 0..taken.size {
    others = unpaid[..at] + unpaid[at + 1..]
    if total_of(without(jobs, others), year) <= budget { unpaid = others }
  }

  unpaid
}

// The savings are worked out afresh, since a repair that was kept may still need the scaffold.
fn itemize(jobs: [Defect], year: Year, listed: [Defect]) -> Trim {
  var cuts = List<Cut>()
  var total = total_of(jobs, year)
  for at, defect in listed {
    lower = total_of(without(jobs, listed[..at + 1]), year)
    cuts.push(Cut { defect, saving: total - lower })
    total = lower
  }

  Trim { year, cuts, total }
}

fn without(jobs: [Defect], gone: [Defect]) -> List<Defect> {
  jobs.filter(job => not gone.any(it => it.number == job.number))
}

// A bill's total, without the slow work of sharing out its scaffold.
fn total_of(jobs: [Defect], year: Year) -> Int {
  jobs.sum(job => job.work_in(year)) + Scaffold.for_jobs(jobs.map(job => job.reach())).price()
}

// Which repairs to defer when a year is over its budget.
import ./costs { cost_of, hire_grows, reaches_of, work_of }
import ./defect { Defect, are_numbered_apart }
import ./plan { Plan }
import ./scaffold { Scaffold }
import ./years { Budget, Year }

part proofs/deferral_list

// `saving` is what the year saves by it, once those above it have gone.
pub data ListedRepair { defect: Defect, saving: Int }

// `total` is what the year would cost without all of these repairs.
pub data DeferralList { year: Year, repairs: List<ListedRepair>, total: Int }

pub fn deferral_list_for(survey: [Defect], plan: Plan, year: Year) -> DeferralList? {
  claim (result is none) == (plan.cost_in(survey, year) <= plan.budget(year))
  claim if result is some(list) {
    list.year == year and is_itemized(plan.jobs_in(survey, year), list)
  }

  claim if result is some(list) {
    is_fair_choice(plan.jobs_in(survey, year), year, plan.budget(year), listed_in(list))
  }

  claim if result is some(list) {
    has_none_to_spare(plan.jobs_in(survey, year), year, plan.budget(year), listed_in(list))
  }

  jobs = survey.filter(it => plan.year_of(it.number) == year)
  budget = plan.budget(year)
  if total_of(jobs, year) <= budget { return none }

  taken = take_out(jobs, year, budget)
  itemize(jobs, year, still_unpaid(jobs, year, budget, taken))
}

// Each saving is what the year's cost falls by, once those above it have gone.
spec fn is_itemized(jobs: [Defect], list: DeferralList) -> Bool {
  listed = listed_in(list)
  list.total == cost_without(jobs, listed, list.year)
    and list.total == cost_of(jobs, list.year) - list.repairs.sum(repair => repair.saving)
    and every at, repair in list.repairs {
      repair.saving
        == cost_without(jobs, listed[..at], list.year)
          - cost_without(jobs, listed[..at + 1], list.year)
    }
}

// They're the year's own jobs, each once, and none is a danger. They bring it within its budget,
// unless only dangers are left. None goes if dropping less urgent ones would have been enough.
spec fn is_fair_choice(jobs: [Defect], year: Year, budget: Int, listed: [Defect]) -> Bool {
  are_numbered_apart(listed)
    and listed.all(it => jobs.has(it) and it.urgency != :dangerous)
    and (cost_without(jobs, listed, year) <= budget
      or jobs.all(job => job.urgency == :dangerous or is_among(job, listed)))
    and listed.all(it => cost_as_urgent_as(jobs, it, year) > budget)
}

// No listed repair could be kept, with the others deferred, without the year being over.
spec fn has_none_to_spare(jobs: [Defect], year: Year, budget: Int, listed: [Defect]) -> Bool {
  every kept in listed { cost_keeping(jobs, listed, kept, year) > budget }
}

// Defers the repairs of a list that was shown. It returns false, and defers none, if that's no
// longer the year's list.
pub fn defer_list(survey: [Defect], edit plan: Plan, shown: DeferralList) -> Bool {
  claim result == (deferral_list_for(survey, old plan, shown.year) == shown)
  claim result or identical(plan, old plan)

  // The year costs exactly what was said, and has fallen by the sum of the savings.
  claim if result {
    plan.cost_in(survey, shown.year) == shown.total
      and shown.total
        == (old plan).cost_in(survey, shown.year) - shown.repairs.sum(repair => repair.saving)
  }

  // Just the listed repairs are deferred. No other verdict changes, and no budget or defect.
  claim plan.budgets == (old plan).budgets and identical(plan.revisions, (old plan).revisions)
  claim every number: Int {
    if result and shown.repairs.any(repair => repair.defect.number == number) {
      plan.verdicts.get(number) is some(:deferred(_))
    } else {
      plan.verdicts.get(number) == (old plan).verdicts.get(number)
    }
  }

  // This asks no question, so it must never put off a danger.
  claim before Plan.defer(_, _, defect) { defect.urgency != :dangerous }

  if deferral_list_for(survey, plan, shown.year) != shown { return false }

  spec start = plan
  for at, repair in shown.repairs {
    invariant every number: Int {
      if shown.repairs[..at].any(it => it.defect.number == number) {
        plan.verdicts.get(number) is some(:deferred(_))
      } else {
        plan.verdicts.get(number) == start.verdicts.get(number)
      }
    }

    plan.defer(survey, repair.defect)
  }

  proof list_leaves_the_rest(survey, start, plan, listed_in(shown), shown.year)
  true
}

// It stops short of the budget if only dangers are left.
fn take_out(jobs: [Defect], year: Year, budget: Budget) -> List<Defect> {
  claim is_fair_choice(jobs, year, budget, result)

  var taken = List<Defect>()
  loop {
    invariant are_numbered_apart(taken)

    staying = without(jobs, taken)
    if total_of(staying, year) <= budget { return taken }
    next = next_to_go(staying, year) else return taken

    // All that are staying are at least as urgent as this one, and they cost too much.
    proof cost_grows(
      jobs,
      job => not is_among(job, taken),
      job => Int(job.urgency) <= Int(next.urgency),
      year,
    )
    taken.push(next)
  }
}

// A dangerous defect is never suggested for deferral, even if nothing else would save enough.
fn next_to_go(jobs: [Defect], year: Year) -> Defect? {
  claim (result is none) == jobs.all(job => job.urgency == :dangerous)
  claim if result is some(next) {
    jobs.has(next)
      and next.urgency != :dangerous
      and jobs.all(job => Int(job.urgency) <= Int(next.urgency))
  }

  // What comes down with a job is the scaffold that it shares with no other.
  shared = Scaffold.shared_by(jobs.map(job => job.reach()))
  jobs
    .filter(job => not job.is_dangerous())
    .max_by(
      job => (
        Int(job.urgency),
        -job.worsening.percent,
        job.work_in(year) + shared.extra_for(job.reach()),
        job.number,
      )
    )
}

// Goes back through those that were taken out, and keeps in the year each that it can pay for.
fn still_unpaid(jobs: [Defect], year: Year, budget: Budget, taken: [Defect]) -> List<Defect> {
  proved require is_fair_choice(jobs, year, budget, taken)
  claim is_fair_choice(jobs, year, budget, result) and has_none_to_spare(jobs, year, budget, result)

  var unpaid: List<Defect> = taken
  for at, job in reverse taken {
    invariant is_fair_choice(jobs, year, budget, unpaid)
    invariant every it in unpaid {
      taken[..at].has(it) or cost_keeping(jobs, unpaid, it, year) > budget
    }

    others = unpaid.filter(it => it.number != job.number)
    proof keeping_one(jobs, unpaid, job, others, year)
    if total_of(without(jobs, others), year) <= budget { unpaid = others }
  }

  unpaid
}

// The savings are worked out afresh, since a repair that was kept may still need the scaffold.
fn itemize(jobs: [Defect], year: Year, listed: [Defect]) -> DeferralList {
  claim result.year == year and identical(listed_in(result), listed) and is_itemized(jobs, result)

  var repairs = List<ListedRepair>()
  var total = total_of(jobs, year)
  for at, defect in listed {
    invariant identical(repairs.map(repair => repair.defect), listed[..at])
    invariant total == cost_without(jobs, listed[..at], year)
    invariant total == cost_of(jobs, year) - repairs.sum(repair => repair.saving)
    invariant every above, repair in repairs {
      repair.saving
        == cost_without(jobs, listed[..above], year) - cost_without(jobs, listed[..above + 1], year)
    }

    lower = total_of(without(jobs, listed[..at + 1]), year)
    repairs.push(ListedRepair { defect, saving: total - lower })
    total = lower
  }

  DeferralList { year, repairs, total }
}

fn without(jobs: [Defect], gone: [Defect]) -> List<Defect> {
  claim identical(result, jobs.filter(job => not is_among(job, gone)))

  jobs.filter(job => not gone.any(it => it.number == job.number))
}

// A bill's total, without the slow work of sharing out its scaffold.
fn total_of(jobs: [Defect], year: Year) -> Int {
  claim result == cost_of(jobs, year)

  jobs.sum(job => job.work_in(year)) + Scaffold.for_jobs(jobs.map(job => job.reach())).price()
}

spec fn listed_in(list: DeferralList) -> [Defect] { list.repairs.map(repair => repair.defect) }

spec fn is_among(job: Defect, listed: [Defect]) -> Bool {
  listed.any(it => it.number == job.number)
}

spec fn cost_without(jobs: [Defect], listed: [Defect], year: Year) -> Int {
  cost_of(jobs.filter(job => not is_among(job, listed)), year)
}

// The same, but with one of the listed repairs kept.
spec fn cost_keeping(jobs: [Defect], listed: [Defect], kept: Defect, year: Year) -> Int {
  cost_of(jobs.filter(job => job.number == kept.number or not is_among(job, listed)), year)
}

// What the jobs would cost without all of those that are less urgent than this one.
spec fn cost_as_urgent_as(jobs: [Defect], defect: Defect, year: Year) -> Int {
  cost_of(jobs.filter(job => Int(job.urgency) <= Int(defect.urgency)), year)
}

// How a year's cost changes when one verdict does.
part of plan

pub proof fn cost_with_one_more(
  survey: [Defect],
  before: Plan,
  after: Plan,
  defect: Defect,
  year: Year,
) {
  require are_numbered_apart(survey) and survey.has(defect)
  require decide_alike_but_for(defect.number, before, after)
    and after.year_of(defect.number) == year
  claim after.cost_in(survey, year) == after.budget(year) - before.left_after(survey, defect, year)

  jobs = after.jobs_in(survey, year)
  others = before.others_in(survey, defect, year)
  prove every job in jobs { job == defect or others.has(job) }
  prove jobs.has(defect) and every job in others { jobs.has(job) }
  hire_grows(reaches_of(jobs), reaches_of(others) + [defect.reach()])
  hire_grows(reaches_of(others) + [defect.reach()], reaches_of(jobs))

  filter_sum(survey, it => after.year_of(it.number) == year, it => work_of(it, year))
  filter_sum(
    survey,
    it => it.number != defect.number and before.year_of(it.number) == year,
    it => work_of(it, year),
  )
  sum_differs_at(
    survey,
    survey.find(defect) else 0,
    it => if after.year_of(it.number) == year { work_of(it, year) } else { 0 },
    it => if it.number != defect.number and before.year_of(it.number) == year {
      work_of(it, year)
    } else {
      0
    },
  )
  prove jobs.sum(job => work_of(job, year))
    == others.sum(job => work_of(job, year)) + work_of(defect, year)
}

// A year's jobs depend on nothing but which repairs have that year.
proof fn same_jobs(survey: [Defect], before: Plan, after: Plan, year: Year) {
  require every it in survey {
    (after.year_of(it.number) == year) == (before.year_of(it.number) == year)
  }

  claim identical(after.jobs_in(survey, year), before.jobs_in(survey, year))
}

pub proof fn same_others(survey: [Defect], before: Plan, after: Plan, defect: Defect, year: Year) {
  require every it in survey { after.year_of(it.number) == before.year_of(it.number) }
  claim identical(after.others_in(survey, defect, year), before.others_in(survey, defect, year))
}

// A repair that has no year isn't on the bill, so the year's scaffold is just the others'.
pub proof fn extras_are_left_to_hire(survey: [Defect], plan: Plan, year: Year, scaffold: Scaffold) {
  require scaffold.serves_exactly(reaches_of(plan.jobs_in(survey, year)))
  claim every defect in survey {
    if plan.year_of(defect.number) is none {
      scaffold.extra_for(defect.reach()) == plan.left_to_hire(survey, defect, year)
    }
  } by {
    jobs = plan.jobs_in(survey, year)
    prove identical(plan.others_in(survey, defect, year), jobs)
    extra_is_hire_added(scaffold, reaches_of(jobs), defect.reach())
  }
}

spec fn decide_alike(before: Plan, after: Plan) -> Bool {
  after.budgets == before.budgets and every number: Int {
    after.year_of(number) == before.year_of(number)
      and after.verdicts.has(number) == before.verdicts.has(number)
  }
}

// A deferral that the new scaffold makes cheaper keeps a higher price than it now has, but isn't
// raised past the one that it had before.
spec fn is_repriced(
  start: Plan,
  plan: Plan,
  defect: Defect,
  year: Year,
  before: Scaffold,
  after: Scaffold,
) -> Bool {
  now = after.extra_for(defect.reach())
  if now < before.extra_for(defect.reach())
      and plan.verdicts.get(defect.number) is some(:deferred(then)) {
    now < then[year - first_year]
      and start.verdicts.get(defect.number) is some(:deferred(earlier))
      and only_catches_up(earlier, then, year, before.extra_for(defect.reach()))
  } else {
    plan.verdicts.get(defect.number) == start.verdicts.get(defect.number)
  }
}

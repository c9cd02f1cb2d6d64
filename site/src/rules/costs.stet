// What some jobs cost, said the way that the brief says it. Only claims use these. They're kept
// apart from the code that works out a bill, so that one slip can't change both.
import ./defect { Defect }
import ./scaffold {
  Level, Reach, Scaffold, bay_count, bay_price, bays_before, price_to_raise, top_level,
}
import ./years { Year, first_year }

part proofs/costs

// The work and the scaffold, if these jobs are all done in this year.
pub spec fn cost_of(jobs: [Defect], year: Year) -> Int {
  jobs.sum(job => work_of(job, year)) + hire_of(reaches_of(jobs))
}

pub spec fn reaches_of(jobs: [Defect]) -> [Reach] { jobs.map(job => job.reach()) }

// Each year of waiting adds the same share of the estimate, and the sum is rounded down.
pub spec fn work_of(job: Defect, year: Year) -> Int {
  job.estimate + job.estimate * job.worsening.percent * (year - first_year) / 100
}

// Each level of each bay is charged once, if any job works from it or from a level above it.
pub spec fn hire_of(reaches: [Reach]) -> Int {
  range_list(0, bay_count).sum(bay => hire_in_bay(reaches, bay))
}

spec fn hire_in_bay(reaches: [Reach], bay: Int) -> Int {
  range_list(1, top_level + 1).sum(level => hire_of_level(reaches, bay, level))
}

spec fn hire_of_level(reaches: [Reach], bay: Int, level: Int) -> Int {
  is_needed = reaches.any(reach => reach.first <= bay <= reach.last and level <= reach.level)
  if is_needed { 600 + 100 * (level - 1) } else { 0 }
}

// What one more job adds to the hire of the others' scaffold.
pub spec fn hire_added(others: [Reach], reach: Reach) -> Int {
  hire_of(others + [reach]) - hire_of(others)
}

// A quarter or less of the job's scaffold is left to hire.
pub spec fn is_cheap_hire(left: Int, job: Defect) -> Bool { left * 4 <= hire_of([job.reach()]) }

// Why a repair that a year can't pay for never becomes affordable as others are kept.
part of deferral_list

// More jobs never cost less.
proof fn cost_grows(
  jobs: [Defect],
  fewer: fn(Defect) -> Bool,
  more: fn(Defect) -> Bool,
  year: Year,
) {
  require every job in jobs { not fewer(job) or more(job) }
  claim cost_of(jobs.filter(fewer), year) <= cost_of(jobs.filter(more), year)

  prove jobs.filter(fewer).sum(job => work_of(job, year))
      <= jobs.filter(more).sum(job => work_of(job, year)) by {
    filter_sum(jobs, fewer, job => work_of(job, year))
    filter_sum(jobs, more, job => work_of(job, year))
    sum_le(
      jobs,
      job => if fewer(job) { work_of(job, year) } else { 0 },
      job => if more(job) { work_of(job, year) } else { 0 },
    )
  }

  prove every job in jobs.filter(fewer) { jobs.filter(more).has(job) }

  hire_grows(reaches_of(jobs.filter(fewer)), reaches_of(jobs.filter(more)))
}

// Taking one repair off the list makes it no cheaper to keep any other.
proof fn keeping_one(jobs: [Defect], listed: [Defect], kept: Defect, others: [Defect], year: Year) {
  require identical(others, listed.filter(it => it.number != kept.number))
  claim cost_without(jobs, others, year) == cost_keeping(jobs, listed, kept, year)
  claim every it in others {
    cost_keeping(jobs, listed, it, year) <= cost_keeping(jobs, others, it, year)
  } by {
    cost_grows(
      jobs,
      job => job.number == it.number or not is_among(job, listed),
      job => job.number == it.number or not is_among(job, others),
      year,
    )
  }

  prove every job in jobs {
    is_among(job, others) == (job.number != kept.number and is_among(job, listed))
  }
}

proof fn list_leaves_the_rest(
  survey: [Defect],
  before: Plan,
  after: Plan,
  listed: [Defect],
  year: Year,
) {
  require every it in survey {
    after.year_of(it.number) == if is_among(it, listed) { none } else { before.year_of(it.number) }
  }

  claim identical(
    after.jobs_in(survey, year),
    before.jobs_in(survey, year).filter(job => not is_among(job, listed)),
  )

  if survey.size > 0 {
    list_leaves_the_rest(survey[..survey.size - 1], before, after, listed, year)
  }
}

// Why taking away a deferral changes no price, and no other repair's place in or out of the queue.
part of budgeting

// Every price is worked out from these two lists of jobs, and each depends only on who has a year.
proof fn same_years_same_prices(survey: [Defect], before: Plan, after: Plan) {
  require every it in survey { after.year_of(it.number) == before.year_of(it.number) }

  claim every year: Year {
    identical(after.jobs_in(survey, year), before.jobs_in(survey, year))
  }

  claim every defect in survey {
    every year: Year {
      identical(after.others_in(survey, defect, year), before.others_in(survey, defect, year))
    }
  }
}

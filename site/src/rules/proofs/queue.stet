// Why the five bills are all that's needed to tell where a repair stands.
part of queue

proof fn bills_give_statuses(survey: [Defect], plan: Plan, bills: [Bill]) {
  require bills.size == year_count
  require every year: Year {
    bills[year - first_year].year == year
      and bills[year - first_year].scaffold.serves_exactly(reaches_of(plan.jobs_in(survey, year)))
  }

  claim every defect in survey {
    stands_as(survey, plan, defect, status_of(defect, plan, bills))
  }

  // A repair that has no year isn't on any bill, so each bill has just the others' scaffold.
  prove every defect in survey {
    every then: ByYear {
      every year: Year {
        if plan.year_of(defect.number) is none {
          has_made_cheap(bills[year - first_year], defect, then)
            == is_newly_cheap(survey, plan, defect, then, year)
        }
      }
    }
  } by {
    jobs = plan.jobs_in(survey, year)
    extra_is_hire_added(bills[year - first_year].scaffold, reaches_of(jobs), defect.reach())
  }
}

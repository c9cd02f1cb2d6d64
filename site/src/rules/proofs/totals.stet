// Why adding up the five bills gives the whole program's figures.
part of totals

proof fn bills_add_up(survey: [Defect], plan: Plan, bills: [Bill]) {
  require bills.size == years.size
  require every at, bill in bills {
    jobs = plan.jobs_in(survey, years[at])
    bill.year == years[at]
      and identical(bill.lines.map(line => line.defect), jobs)
      and bill.total == plan.cost_in(survey, years[at])
      and bill.access == hire_of(reaches_of(jobs))
  }

  spec planned = survey.filter(it => plan.year_of(it.number) is not none)

  claim bills.sum(bill => bill.lines.size) == planned.size by {
    sums_agree(bills, bill => bill.lines.size, year => plan.jobs_in(survey, year).sum(_ => 1))
    years_add_up(survey, plan, _ => 1)
  }

  claim bills.sum(bill => bill.total) == years.sum(year => plan.cost_in(survey, year)) by {
    sums_agree(bills, bill => bill.total, year => plan.cost_in(survey, year))
  }

  claim bills.sum(bill => bill.access)
      == years.sum(year => hire_of(reaches_of(plan.jobs_in(survey, year)))) by {
    sums_agree(bills, bill => bill.access, year => hire_of(reaches_of(plan.jobs_in(survey, year))))
  }

  claim bills.sum(bill => bill.lines.sum(line => hire_of([line.defect.reach()])))
      == planned.sum(job => hire_of([job.reach()])) by {
    sums_agree(
      bills,
      bill => bill.lines.sum(line => hire_of([line.defect.reach()])),
      year => plan.jobs_in(survey, year).sum(job => hire_of([job.reach()])),
    )
    years_add_up(survey, plan, job => hire_of([job.reach()]))
  }

  claim every end in 0..=bills.size {
    bills[..end].count(bill => bill.total > plan.budget(bill.year))
      == years[..end].count(year => plan.cost_in(survey, year) > plan.budget(year))
  }
}

proof fn sums_agree(bills: [Bill], of_bill: fn(Bill) -> Int, of_year: fn(Year) -> Int) {
  require bills.size == years.size
    and every at, bill in bills { of_bill(bill) == of_year(years[at]) }
  claim bills.sum(of_bill) == years.sum(of_year)

  prove every end in 0..=bills.size { bills[..end].sum(of_bill) == years[..end].sum(of_year) }
}

// Adding up year by year takes in each planned repair once.
proof fn years_add_up(survey: [Defect], plan: Plan, amount: fn(Defect) -> Int) {
  claim years.sum(year => plan.jobs_in(survey, year).sum(amount))
    == survey.filter(it => plan.year_of(it.number) is not none).sum(amount)

  if survey.size > 0 { years_add_up(survey[..survey.size - 1], plan, amount) }
}

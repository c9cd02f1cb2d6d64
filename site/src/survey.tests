import ./rules/advice { follow_advice }

test "the survey has two hundred defects, numbered in order" {
  expect surveyed.map(defect => defect.number) == List.filled_by(200, index => index + 1)
}

test "the advice gets every pressing repair done in time, within the budgets" {
  var plan = copy opening_plan
  follow_advice(surveyed, edit plan)

  for defect in surveyed.filter(it => it.is_pressing()) {
    expect plan.year_of(defect.number) is some(year) and year <= defect.urgency.due
  }

  for bill in plan.bills(surveyed) { expect bill.total <= plan.budget(bill.year) }
}

test "the advice doesn't spend the money for a danger that's deferred" {
  var plan = copy opening_plan
  plan.set_budget(2027, 500_000)
  plan.defer(surveyed, surveyed[89 - 1])
  follow_advice(surveyed, edit plan)

  expect plan.bill(surveyed, 2027).total <= 500_000
  expect plan.quote(surveyed, surveyed[89 - 1], 2027).left >= 0
}

test "with little money, lesser repairs don't take the later year that an urgent one needs" {
  var plan = copy opening_plan
  plan.budgets = [160_000, 70_000, 70_000, 70_000, 70_000]
  var pressing_only = copy plan
  follow_advice(surveyed, edit plan)
  follow_advice(surveyed.filter(it => it.is_pressing()), edit pressing_only)

  // The medieval glass can't be paid for in time, but it can be paid for.
  expect pressing_only.year_of(171) is not none
  expect plan.year_of(171) is not none
}

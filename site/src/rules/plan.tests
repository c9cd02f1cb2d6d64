import ./examples { Sketch, empty_plan, example, sketched }

test "scaffold is shared within a year, and hired again in the next" {
  survey = [example(1), example(2), example(3)]
  var plan = empty_plan()
  plan.schedule(1, 2027)
  plan.schedule(2, 2027)
  plan.schedule(3, 2028)

  expect plan.bills(survey).map(bill => bill.total) == [4100, 3100, 0, 0, 0]
}

test "a quote depends on the earlier verdicts" {
  survey = [example(1, height: 8), example(2, worsening: :steady)]
  var plan = empty_plan()
  plan.schedule(1, 2028)

  quotes = plan.quotes(survey, survey[1])
  expect quotes[0] == Quote { year: 2027, work: 1000, access: 2100, total: 3100, left: 6900 }
  expect quotes[1] == Quote { year: 2028, work: 1100, access: 800, total: 1900, left: 5800 }
}

test "a repair doesn't get its own scaffold for nothing" {
  survey = [example(1)]
  var plan = empty_plan()
  plan.schedule(1, 2027)

  expect plan.quotes(survey, survey[0]).all(quote => quote.total == 3100 and quote.left == 6900)
}

test "a repair that's moved, deferred or reopened leaves its old year" {
  survey = [example(1), example(2), example(3)]
  var plan = empty_plan()
  for defect in survey { plan.schedule(defect.number, 2027) }
  plan.schedule(1, 2031)
  plan.defer(survey, survey[1])
  plan.reopen(3)

  expect plan.bills(survey).map(bill => bill.total) == [0, 0, 0, 0, 3100]
}

test "a year's total rises by exactly what was quoted" (sketches: List<Sketch>, year: Year) {
  (survey, plan) = sketched(sketches, 50_000)
  for defect in survey {
    quote = plan.quotes(survey, defect)[year - 2027]
    var changed = copy plan
    changed.reopen(defect.number)
    before = changed.bill(survey, year).total
    changed.schedule(defect.number, year)
    after = changed.bill(survey, year).total

    expect quote.total == after - before and quote.left == 50_000 - after
  }
}

test "a plan reads back as it was saved" (sketches: List<Sketch>) {
  (_, plan) = sketched(sketches, 50_000)
  expect json.try_decode<Plan>(json.encode(plan)) == plan
}

import ./examples { Sketch, empty_plan, example, sketched }

test "scaffold is shared within a year, and hired again in the next" {
  survey = [example(1), example(2), example(3)]
  var plan = empty_plan()
  plan.pencil_in(1, 2027)
  plan.pencil_in(2, 2027)
  plan.pencil_in(3, 2028)

  expect plan.bills(survey).map(bill => bill.total) == [4100, 3100, 0, 0, 0]
}

test "each of the five years has its own bill, budget and quote" {
  survey = List.filled_by(6, number => example(number, worsening: :steady))
  var plan = empty_plan()
  for number, year in years {
    plan.pencil_in(number, year)
    plan.set_budget(year, 10_000 * (number + 1))
  }

  expect plan.bills(survey).map(bill => (bill.year, bill.total))
    == [(2027, 3100), (2028, 3200), (2029, 3300), (2030, 3400), (2031, 3500)]
  expect plan.quotes(survey, survey[5]).map(quote => (quote.total, quote.left))
    == [(1000, 5900), (1100, 15_700), (1200, 25_500), (1300, 35_300), (1400, 45_100)]
}

test "a deferral records what each year's scaffold left to pay, without the repair's own" {
  survey = [example(1), example(2, height: 4), example(3, height: 8), example(4)]
  var plan = empty_plan()
  plan.pencil_in(1, 2027)
  plan.pencil_in(2, 2028)
  plan.pencil_in(3, 2030)
  plan.pencil_in(4, 2031)
  plan.defer(survey, survey[0])

  expect plan.verdicts.get(1) == some(:deferred([2100, 1500, 2100, 800, 0]))
}

test "a quote depends on the earlier verdicts" {
  survey = [example(1, height: 8), example(2, worsening: :steady)]
  var plan = empty_plan()
  plan.pencil_in(1, 2028)

  quotes = plan.quotes(survey, survey[1])
  expect quotes[0] == Quote { year: 2027, work: 1000, access: 2100, total: 3100, left: 6900 }
  expect quotes[1] == Quote { year: 2028, work: 1100, access: 800, total: 1900, left: 5800 }
}

test "a repair doesn't get its own scaffold for nothing" {
  survey = [example(1)]
  var plan = empty_plan()
  plan.pencil_in(1, 2027)

  expect plan.quotes(survey, survey[0]).all(quote => quote.total == 3100 and quote.left == 6900)
}

test "a repair that's moved, deferred or reopened leaves its old year" {
  survey = [example(1), example(2), example(3)]
  var plan = empty_plan()
  for defect in survey { plan.pencil_in(defect.number, 2027) }
  plan.pencil_in(1, 2031)
  plan.defer(survey, survey[1])
  plan.reopen(3)

  expect plan.bills(survey).map(bill => bill.total) == [0, 0, 0, 0, 3100]
}

test "a year's total rises by exactly what was quoted" (sketches: List<Sketch>, year: Year) {
  (survey, plan) = sketched(sketches, 50_000)
  for defect in survey {
    quote = plan.quotes(survey, defect)[year - 2027]
    var changed = copy plan
    changed.reopen(defect.number)
    before = changed.bill(survey, year).total
    changed.pencil_in(defect.number, year)
    after = changed.bill(survey, year).total

    expect quote.total == after - before and quote.left == 50_000 - after
  }
}

test "a plan reads back as it was saved" (sketches: List<Sketch>) {
  (_, plan) = sketched(sketches, 50_000)
  expect json.try_decode<Plan>(json.encode(plan)) == plan
}

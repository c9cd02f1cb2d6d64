import ./examples { empty_plan, example }

test "the totals take in every year, and leave out what has none" {
  survey = List.filled_by(12, number => example(number, worsening: :steady))
  var plan = empty_plan(budget: 4500)
  for number in 0..10 { plan.pencil_in(number, years[number / 2]) }
  plan.defer(survey, survey[10])

  // Two jobs share £2,100 of scaffold each year. The years cost from £4,100 to £4,900, so 2029
  // spends its budget to the pound and isn't over it.
  expect Totals(survey, plan)
    == Totals { repairs: 10, cost: 22_500, access: 10_500, saved: 10_500, years_over_budget: 2 }
}

test "an empty plan has nothing to add up" {
  expect Totals([example(1)], empty_plan(budget: 0))
    == Totals { repairs: 0, cost: 0, access: 0, saved: 0, years_over_budget: 0 }
}

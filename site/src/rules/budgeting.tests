import ./examples { empty_plan, example }
import ./queue { Status }
import ./years { years }

fn statuses(survey: [Defect], plan: Plan) -> List<Status> {
  entries(survey, plan).map(entry => entry.status)
}

fn all_deferred(survey: [Defect], budget: Budget) -> Plan {
  var plan = empty_plan(budget)
  for defect in survey { plan.defer(survey, defect) }
  plan
}

test "a raise in any year brings a repair back once it can pay for it, to the pound" {
  year = each(years)
  survey = [example(1, height: 0)]
  var plan = all_deferred(survey, budget: 0)
  change_budget(survey, edit plan, year, 999)
  expect statuses(survey, plan) == [:deferred]

  change_budget(survey, edit plan, year, 1000)
  expect statuses(survey, plan) == [:waiting]

  change_budget(survey, edit plan, year, 0)
  expect statuses(survey, plan) == [:waiting]
}

test "each repair is judged by itself, though the raise can pay for only one" {
  survey = [example(1, height: 0, urgency: :urgent), example(2, height: 0)]
  var plan = all_deferred(survey, budget: 0)
  change_budget(survey, edit plan, 2028, 1000)
  expect statuses(survey, plan) == [:waiting, :waiting]
}

test "a raise leaves what was suggested a year already, and what still isn't worth its scaffold" {
  survey = [
    example(1, urgency: :dangerous, estimate: 50_000),
    example(2, height: 0),
    example(3, urgency: :desirable),
  ]
  var plan = all_deferred(survey, budget: 1000)
  change_budget(survey, edit plan, 2027, 999_999_999)
  expect statuses(survey, plan) == [:deferred, :deferred, :deferred]
}

test "of the repairs that a raise moves to its year from another, only the urgent ones come back" {
  survey = [
    example(1, height: 0, urgency: :dangerous),
    example(2, height: 0, urgency: :urgent),
    example(3, height: 0, urgency: :necessary),
    example(4, height: 0, urgency: :desirable),
  ]
  var plan = all_deferred(survey, budget: 0)
  plan.set_budget(2031, 1000)
  expect survey[1..].all(it => advice_for(survey, plan, it).year() == 2031)
  expect survey[1..].all(it => advice_for(survey, plan.with_budget(2030, 1000), it).year() == 2030)

  // It comes back even though the raised year is late for it.
  change_budget(survey, edit plan, 2030, 1000)
  expect statuses(survey, plan) == [:deferred, :waiting, :deferred, :deferred]
}

test "a repair that scaffold has brought back is still marked as cheap after a raise" {
  survey = [example(1), example(2)]
  var plan = all_deferred(survey, budget: 0)
  plan.give_year(survey, 2, 2029)
  change_budget(survey, edit plan, 2029, 10_000)
  expect statuses(survey, plan) == [:returned(2029), :scheduled(2029)]
}

test "lowering a budget brings nothing back, even if it turns a suggestion to a year" {
  survey = [example(1, height: 0), example(2, height: 0, urgency: :urgent, estimate: 5000)]
  var plan = empty_plan(budget: 0)
  plan.set_budget(2029, 5000)
  plan.defer(survey, survey[0])
  expect advice_for(survey, plan, survey[0]) == :money_is_needed

  // The year can no longer pay for the urgent repair, so its money isn't kept.
  change_budget(survey, edit plan, 2029, 4999)
  expect advice_for(survey, plan, survey[0]) == :in_time(2029)
  expect statuses(survey, plan) == [:deferred, :waiting]
}

test "money that a verdict frees brings nothing back, and nor does a later raise" {
  survey = [example(1, height: 0), example(2, height: 0)]
  var plan = all_deferred(survey, budget: 0)
  plan.give_year(survey, 2, 2027)
  change_budget(survey, edit plan, 2027, 1000)
  plan.defer(survey, survey[1])
  expect advice_for(survey, plan, survey[0]) == :in_time(2027)
  expect statuses(survey, plan) == [:deferred, :deferred]

  change_budget(survey, edit plan, 2027, 5000)
  expect statuses(survey, plan) == [:deferred, :deferred]
}

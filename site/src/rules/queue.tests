import ./examples { Sketch, empty_plan, example, sketched }
import ./years { years }

// The first of these needs four levels, which cost £3,000 alone. The next three would leave it
// £1,700, £900 and nothing to pay.
const stack = [
  example(1, height: 16),
  example(2, height: 8),
  example(3, height: 12),
  example(4, height: 16),
]

fn status_of_first(survey: [Defect], plan: Plan) -> Status { entries(survey, plan)[0].status }

test "a deferred repair returns when new scaffold makes it cheap, and not before" {
  var plan = empty_plan()
  plan.defer(stack, stack[0])
  plan.pencil_in(2, 2028)
  plan.pencil_in(3, 2028)
  expect status_of_first(stack, plan) == :deferred

  plan.pencil_in(4, 2029)
  expect status_of_first(stack, plan) == :returned(2029)

  plan.reopen(4)
  expect status_of_first(stack, plan) == :deferred
}

test "any year's scaffold brings a repair back" {
  year = each(years)
  var plan = empty_plan()
  plan.defer(stack, stack[0])
  plan.pencil_in(4, year)
  expect status_of_first(stack, plan) == :returned(year)
}

test "a repair that's cheap in two years names the earlier, even if the later is cheaper" {
  // The first job leaves it one bay of four to pay for, and the second leaves it none.
  survey = [example(1, to: 20), example(2, to: 15), example(3, to: 20)]
  var plan = empty_plan()
  plan.defer(survey, survey[0])
  plan.pencil_in(3, 2030)
  expect status_of_first(survey, plan) == :returned(2030)

  plan.pencil_in(2, 2028)
  expect status_of_first(survey, plan) == :returned(2028)
}

test "exactly a quarter of the scaffold left to pay for is cheap" {
  survey = [example(1, from: 0, to: 20), example(2, from: 0, to: 15)]
  var plan = empty_plan()
  plan.defer(survey, survey[0])
  plan.pencil_in(2, 2027)
  expect status_of_first(survey, plan) == :returned(2027)
}

test "a repair that's deferred again stays away until there's newer scaffold" {
  var plan = empty_plan()
  plan.pencil_in(4, 2029)
  plan.defer(stack, stack[0])
  expect status_of_first(stack, plan) == :deferred

  plan.pencil_in(4, 2027)
  expect status_of_first(stack, plan) == :returned(2027)
}

test "a repair that was deferred beside free scaffold returns if that's lost and then replaced" {
  var plan = empty_plan()
  plan.give_year(stack, 4, 2029)
  plan.defer(stack, stack[0])

  // Giving the same verdict again makes no scaffold new.
  plan.give_year(stack, 4, 2029)
  expect status_of_first(stack, plan) == :deferred

  plan.reopen(4)
  plan.give_year(stack, 3, 2029)
  expect status_of_first(stack, plan) == :deferred

  plan.give_year(stack, 4, 2029)
  expect status_of_first(stack, plan) == :returned(2029)
}

test "work on the ground never returns, since no scaffold helps it" {
  survey = [example(1, height: 1), example(2)]
  var plan = empty_plan()
  plan.defer(survey, survey[0])
  plan.pencil_in(2, 2027)
  expect status_of_first(survey, plan) == :deferred
}

test "dangers come first, then what has returned, and then the rest by urgency and worsening" {
  survey = [
    example(1, urgency: :desirable),
    example(2, urgency: :necessary),
    example(3, urgency: :necessary, worsening: :rapid),
    example(4, urgency: :urgent),
    example(5, urgency: :desirable),
    example(6, urgency: :dangerous),
    example(7),
    example(8, from: 50, to: 55),
  ]
  var plan = empty_plan()
  plan.defer(survey, survey[4])
  plan.defer(survey, survey[7])
  plan.pencil_in(7, 2030)

  expect open_entries(entries(survey, plan)).map(entry => entry.defect.number) == [6, 5, 4, 3, 2, 1]
}

test "of repairs that are otherwise alike, the highest comes first, and then the survey's order" {
  survey = [example(1, height: 4), example(2, height: 20), example(3, height: 4)]
  expect open_entries(entries(survey, empty_plan())).map(entry => entry.defect.number) == [2, 1, 3]
}

test "no repair returns the moment that it's deferred" (sketches: List<Sketch>) {
  (survey, plan) = sketched(sketches, 50_000)
  for at, defect in survey {
    var changed = copy plan
    changed.defer(survey, defect)
    expect entries(survey, changed)[at].status == :deferred
  }
}

import ./examples { FewSketches, empty_plan, example, sketched }

fn advice_on_first(survey: [Defect], plan: Plan) -> Advice { advice_for(survey, plan, survey[0]) }

test "a danger is made safe at once, with no money and free scaffold a year later" {
  survey = [example(1, urgency: :dangerous), example(2)]
  var plan = empty_plan(budget: 0)
  plan.pencil_in(2, 2028)
  expect advice_on_first(survey, plan) == :make_safe
}

test "an urgent repair takes the cheapest year that's in time" {
  survey = [example(1, urgency: :urgent), example(2, height: 8), example(3)]
  var plan = empty_plan()
  expect advice_on_first(survey, plan) == :in_time(2027)

  plan.pencil_in(2, 2028)
  plan.pencil_in(3, 2029)
  expect advice_on_first(survey, plan) == :in_time(2028)
}

test "an urgent repair that can't be paid for in time is done as soon as it can be" {
  survey = [example(1, urgency: :urgent)]
  var plan = empty_plan(budget: 3099)
  expect advice_on_first(survey, plan) == :no_money

  plan.set_budget(2030, 3100)
  plan.set_budget(2031, 9000)
  expect advice_on_first(survey, plan) == :late(2030)
}

test "a necessary repair waits if its scaffold would cost more than the work" {
  expect advice_on_first([example(1, estimate: 2099)], empty_plan()) == :await_scaffold
  expect advice_on_first([example(1, estimate: 2100)], empty_plan()) == :in_time(2027)
}

test "a desirable repair waits for somebody else's scaffold" {
  survey = [example(1, urgency: :desirable, estimate: 5000), example(2)]
  var plan = empty_plan()
  expect advice_on_first(survey, plan) == :await_scaffold

  plan.pencil_in(2, 2030)
  expect advice_on_first(survey, plan) == :in_time(2030)
}

test "free scaffold isn't worth waiting for if the defect worsens by more" {
  survey = [example(1, urgency: :desirable, worsening: :rapid, estimate: 3000), example(2)]
  var plan = empty_plan()
  plan.pencil_in(2, 2031)

  // It would cost £5,100 now, and £6,000 then.
  expect advice_on_first(survey, plan) == :in_time(2027)
}

test "a repair whose only cheap year is full is told so" {
  survey = [example(1, urgency: :desirable), example(2, estimate: 7000)]
  var plan = empty_plan()
  plan.pencil_in(2, 2029)
  expect advice_on_first(survey, plan) == :year_is_full(2029)
}

test "if every year that would do is full, the cheapest of them is named" {
  survey = [
    example(1, urgency: :necessary, estimate: 1500),
    example(2, height: 4, estimate: 9000),
    example(3, estimate: 7000),
  ]
  var plan = empty_plan()
  plan.pencil_in(2, 2028)
  plan.pencil_in(3, 2030)

  // It would cost £3,000 in 2028, and £1,500 in 2030.
  expect advice_on_first(survey, plan) == :year_is_full(2030)
}

test "money is kept for a danger that hasn't had its verdict" {
  survey = [example(1, height: 0, estimate: 7000), example(2, urgency: :dangerous)]
  var plan = empty_plan(budget: 0)
  plan.set_budget(2027, 10_099)
  expect advice_on_first(survey, plan) == :money_is_needed

  plan.set_budget(2027, 10_100)
  expect advice_on_first(survey, plan) == :in_time(2027)
}

test "an urgent repair doesn't take a danger's money" {
  survey = [example(1, urgency: :urgent), example(2, from: 50, to: 55, urgency: :dangerous)]
  var plan = empty_plan(budget: 0)
  plan.set_budget(2027, 3100)
  expect advice_on_first(survey, plan) == :money_is_needed
}

test "an urgent repair leaves room for a larger one that fits only one year" {
  survey = [example(1, urgency: :urgent), example(2, height: 0, urgency: :urgent, estimate: 9000)]
  var plan = empty_plan()
  plan.set_budget(2028, 4000)
  expect advice_on_first(survey, plan) == :in_time(2028)
}

test "following the advice leaves a deferred danger alone, unless it comes back" {
  survey = [
    example(1, urgency: :dangerous),
    example(2, urgency: :urgent),
    example(3, from: 50, to: 55, urgency: :dangerous),
  ]
  var plan = empty_plan(budget: 7200)
  plan.defer(survey, survey[0])
  plan.defer(survey, survey[2])
  var poorer = copy plan
  follow_advice(survey, edit plan)

  // 2027 can just pay for all three, and the urgent repair's scaffold brings back the first danger.
  expect survey.map(defect => plan.year_of(defect.number)) == [some(2027), some(2027), none]
  expect plan.bill(survey, 2027).total == 4100

  // With a pound less, the urgent repair has to wait. Its scaffold still brings the danger back.
  poorer.set_budget(2027, 7199)
  follow_advice(survey, edit poorer)
  expect survey.map(defect => poorer.year_of(defect.number)) == [some(2027), some(2028), none]
}

test "following the advice empties the queue, and keeps the years already chosen" (
  sketches: FewSketches,
  budget: u16,
) {
  (survey, before) = sketched(sketches, Int(budget))
  var plan = copy before
  follow_advice(survey, edit plan)

  expect open_entries(entries(survey, plan)).is_empty()
  for entry in entries(survey, before) {
    year = plan.year_of(entry.defect.number)
    if entry.status is :scheduled(chosen) { expect year == chosen }
    if entry.status.is_open() and entry.defect.is_dangerous() { expect year == 2027 }
  }

  // Only a danger can take 2027 over its budget.
  has_new_danger =
    survey.any(it => it.is_dangerous() and plan.year_of(it.number) != before.year_of(it.number))
  for year in (if has_new_danger { 2028 } else { 2027 })..=2031 {
    expect plan.bill(survey, year).total <= max(Int(budget), before.bill(survey, year).total)
  }
}

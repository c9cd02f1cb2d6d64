import ./advice { advice_for }
import ./defect { Urgency }
import ./examples { FewSketches, Sketch, empty_plan, example, sketched }

// The second of these costs £3,100 in any year, and shares no scaffold with the first.
fn lesser_and(urgency: Urgency) -> List<Defect> {
  [example(1, height: 0, estimate: 1000), example(2, urgency: urgency)]
}

test "a danger that's short of money already keeps its year, and holds up no other" {
  survey = lesser_and(:dangerous)
  var plan = empty_plan()
  plan.set_budget(2027, 3000)
  expect harmless_years(survey, plan, survey[0]) == [2028, 2029, 2030, 2031]
}

test "an urgent repair that fits its last year to the pound leaves the first free" {
  survey = lesser_and(:urgent)
  var plan = empty_plan(budget: 0)
  plan.set_budget(2027, 3500)
  plan.set_budget(2028, 3100)

  // Whichever of the two years the lesser repair takes, the urgent one fits in the other.
  expect harmless_years(survey, plan, survey[0]) == [2027, 2028]
}

test "an urgent repair that can't be in time keeps the first later year that can pay for it" {
  survey = lesser_and(:urgent)
  var plan = empty_plan()
  plan.budgets = [0, 0, 3099, 4099, 4099]
  expect harmless_years(survey, plan, survey[0]) == [2029, 2031]

  plan.set_budget(2030, 4100)
  expect harmless_years(survey, plan, survey[0]) == [2029, 2030, 2031]
}

test "an urgent repair keeps its money even if it would be free in a year that's overspent" {
  survey = [
    example(1, height: 0, estimate: 1),
    example(2, urgency: :urgent, estimate: 0),
    example(3, estimate: 0),
  ]
  var plan = empty_plan(budget: 0)
  plan.pencil_in(3, 2027)
  plan.set_budget(2028, 2100)
  expect not harmless_years(survey, plan, survey[0]).has(2028)
}

test "a repair that has a year is judged as if it hadn't" {
  survey = lesser_and(:dangerous)
  var plan = empty_plan(budget: 4099)
  plan.pencil_in(1, 2027)
  expect harmless_years(survey, plan, survey[0]) == [2028, 2029, 2030, 2031]
}

// What a year would cost if these repairs were added to it.
fn cost_with(survey: [Defect], plan: Plan, year: Year, repairs: [Defect]) -> Int {
  var filled = copy plan
  for repair in repairs { filled.pencil_in(repair.number, year) }
  filled.bill(survey, year).total
}

test "no suggestion takes money that the dangers need, even out of turn or once they're deferred" (
  sketches: FewSketches,
  spare: u16,
) {
  (survey, sketch) = sketched(sketches, 50_000)
  open = open_entries(entries(survey, sketch)).map(entry => entry.defect)
  dangers = survey.filter(it => it.urgency == :dangerous and sketch.year_of(it.number) is none)

  // There's enough for the dangers, and little more.
  var plan = copy sketch
  plan.set_budget(2027, cost_with(survey, plan, 2027, dangers) + Int(spare))

  for defect in open.filter(it => it.urgency != :dangerous) {
    if advice_for(survey, plan, defect).year() == 2027 {
      expect cost_with(survey, plan, 2027, dangers + [defect]) <= plan.budget(2027)
    }
  }
}

test "no lesser repair takes money that the urgent ones in the queue need, whichever year has it" (
  sketches: FewSketches,
  year: Year,
  spare: u16,
) {
  (survey, sketch) = sketched(sketches, 0)
  open = open_entries(entries(survey, sketch)).map(entry => entry.defect)
  urgent = open.filter(it => it.urgency == :urgent)
  dangers = survey.filter(it => it.urgency == :dangerous and sketch.year_of(it.number) is none)
  needy = if year == 2027 { dangers + urgent } else { urgent }

  // Just this year has any money. There's enough for them, and little more.
  var plan = copy sketch
  plan.set_budget(year, cost_with(survey, plan, year, needy) + Int(spare))

  for defect in open.filter(it => it.urgency is :necessary | :desirable) {
    if advice_for(survey, plan, defect).year() == year {
      expect cost_with(survey, plan, year, needy + [defect]) <= plan.budget(year)
    }
  }
}

test "an urgent repair that can't be in time is suggested if a later year can pay, whoever else waits" (
  sketches: FewSketches,
  year: Year,
  spare: u16,
) {
  (survey, sketch) = sketched(sketches, 0)
  late = max(year, 2029)
  for defect in survey.filter(it => it.urgency == :urgent and sketch.year_of(it.number) is none) {
    // Just this year has any money. There's enough for this repair, and little more.
    var plan = copy sketch
    plan.set_budget(late, cost_with(survey, plan, late, [defect]) + Int(spare))
    expect advice_for(survey, plan, defect).year() is not none
  }
}

test "a deferred repair that's no danger makes no difference to any other's suggestion" (
  sketches: FewSketches,
  budgets: [u16; 5],
) {
  (survey, sketch) = sketched(sketches, 0)
  var plan = copy sketch
  for at, year in years { plan.set_budget(year, Int(budgets[at])) }
  others = entries(survey, plan)
    .filter(entry => entry.status != :deferred or entry.defect.urgency == :dangerous)
    .map(entry => entry.defect)

  for defect in others {
    expect advice_for(survey, plan, defect) == advice_for(others, plan, defect)
  }
}

// Whether any year's budget would cover it, once 2027 has the dangers that have no year.
fn can_be_paid_for(survey: [Defect], plan: Plan, repair: Defect) -> Bool {
  dangers = survey.filter(it => it.urgency == :dangerous and plan.year_of(it.number) is none)
  years.any(year => {
    added = if year == 2027 { dangers + [repair] } else { [repair] }
    cost_with(survey, plan, year, added) <= plan.budget(year)
  })
}

test "an urgent repair that no year can pay for makes no difference to any other's suggestion" (
  sketches: FewSketches,
  budgets: [u16; 5],
) {
  (survey, sketch) = sketched(sketches, 0)
  var plan = copy sketch
  for at, year in years { plan.set_budget(year, Int(budgets[at])) }

  for defect in survey {
    // A repair that has a year is judged as if it hadn't, so its own money is free for the others.
    var without = copy plan
    without.reopen(defect.number)
    others = survey.filter(
      it => it == defect
        or it.urgency != :urgent
        or plan.year_of(it.number) is not none
        or can_be_paid_for(survey, without, it)
    )
    expect advice_for(survey, plan, defect) == advice_for(others, plan, defect)
  }
}

test "an urgent repair has money kept for it from the very pound at which a year can pay for it" (
  sketches: FewSketches,
  year: Year,
  estimate: u16,
) {
  // The others all have a year or are dangers, so no money is kept for anything else.
  (drawn, sketch) = sketched(sketches, 0)
  settled = drawn.filter(it => it.urgency == :dangerous or sketch.year_of(it.number) is not none)
  urgent = example(100, urgency: :urgent, estimate: Int(estimate) + 2)
  lesser = example(101, height: 0, estimate: 1)
  survey = settled + [urgent, lesser]
  dangers = settled.filter(it => sketch.year_of(it.number) is none)
  enough = cost_with(survey, sketch, year, if year == 2027 { dangers + [urgent] } else { [urgent] })

  expect advice_for(survey, sketch.with_budget(year, enough), lesser) == :money_is_needed
  expect advice_for(survey, sketch.with_budget(year, enough - 1), lesser) == :in_time(year)
}

test "the running tallies choose the same years as whole quotes would" (
  sketches: List<Sketch>,
  budget: u16,
  may_be_late: Bool,
) {
  (survey, plan) = sketched(sketches, Int(budget) * 2)
  unplanned = survey.filter(it => plan.year_of(it.number) is none)
  urgent = unplanned.filter(it => it.urgency == :urgent)
  var slowly = copy plan
  for repair in unplanned.filter(it => it.urgency == :dangerous) + urgent {
    var choices: List<Year> = if repair.is_dangerous() { [2027] } else { [2028, 2027] }
    if may_be_late and not repair.is_dangerous() { choices += [2029, 2030, 2031] }
    chosen = choices.first_where(year => slowly.quote(survey, repair, year).left >= 0)
    slowly.pencil_in(repair.number, chosen else 2027)
  }

  tried = if may_be_late { timely_years + late_years } else { timely_years }
  tallies = Trial(survey, plan).fitting_in(urgent, tried).tallies
  bills = slowly.bills(survey)
  expect tallies.map(tally => tally.jobs.sorted())
    == bills.map(bill => bill.lines.map(line => line.defect.number))
  expect tallies.map(tally => tally.left) == bills.map(bill => plan.budget(bill.year) - bill.total)
}

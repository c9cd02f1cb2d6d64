import ./bill { Bill }
import ./defect { Urgency, Worsening }
import ./examples { empty_plan, example }
import ./queue { entries }

fn all_in(year: Year, survey: [Defect], budget: Budget) -> Plan {
  var plan = empty_plan(budget)
  for defect in survey { plan.pencil_in(defect.number, year) }
  plan
}

// Each listed repair's number and saving, and what the year would then cost.
fn figures(list: DeferralList?) -> (List<(Int, Int)>, Int)? {
  list.map(it => (it.repairs.map(repair => (repair.defect.number, repair.saving)), it.total))
}

fn listed_at(survey: [Defect], budget: Budget, year: Year = 2027) -> (List<(Int, Int)>, Int)? {
  figures(deferral_list_for(survey, all_in(year, survey, budget), year))
}

test "a year has no list until it's a pound over, and an empty one never has" {
  expect listed_at([example(1)], budget: 3100) is none
  expect listed_at([example(1)], budget: 3099) == some(([(1, 3100)], 0))
  expect listed_at([], budget: 0) is none
}

test "the least urgent goes first, then the slowest, the biggest saving and the highest number" {
  survey = [
    example(1, height: 0, urgency: :desirable, worsening: :rapid, estimate: 10),
    example(2, height: 0, estimate: 200),
    example(3, height: 0, estimate: 100),
    example(4, height: 0, estimate: 100),
    example(5, height: 0, worsening: :slow, estimate: 300),
    example(6, height: 0, urgency: :urgent, estimate: 400),
  ]
  expect listed_at(survey, budget: 0)
    == some(([(1, 10), (2, 200), (4, 100), (3, 100), (5, 300), (6, 400)], 0))
}

test "a shared scaffold is saved by the last job to leave it, which then goes before a dearer one" {
  survey = [
    example(1, estimate: 100),
    example(2, estimate: 900),
    example(3, height: 0, estimate: 500),
  ]
  expect listed_at(survey, budget: 0) == some(([(2, 900), (1, 2200), (3, 500)], 0))
}

test "the last to be taken out is the first to be kept, and its scaffold is then no saving" {
  survey = [
    example(1, height: 0, urgency: :desirable, estimate: 3100),
    example(2, urgency: :desirable, worsening: :slow),
    example(3, estimate: 9000),
  ]
  expect listed_at(survey, budget: 3100) == some(([(1, 3100), (3, 9000)], 3100))
}

test "a danger is never listed, in any year, though the year stays over its budget" {
  year = each(2027, 2031)
  survey = [example(1, urgency: :dangerous), example(2, urgency: :urgent, estimate: 500)]
  expect listed_at(survey, budget: 3100, year: year) == some(([(2, 500)], 3100))
  expect listed_at(survey, budget: 3099, year: year) == some(([(2, 500)], 3100))
  expect listed_at(survey[..1], budget: 0, year: year) == some(([], 3100))
}

// A slow model of the list, with a whole bill for each figure.
//
// 1. Take repairs out until the year is within its budget: the least urgent first, then the slowest
//    to worsen, then the one that saves the most, then the highest number. Never take a danger.
// 2. Going back from the last to the first, keep each one that the year can pay for after all.
fn listed_slowly(jobs: [Defect], year: Year, budget: Int) -> (List<(Int, Int)>, Int)? {
  if cost_after(jobs, year, []) <= budget { return none }

  var taken = List<Int>()
  while cost_after(jobs, year, taken) > budget {
    var choices = jobs.filter(it => not taken.has(it.number) and it.urgency != :dangerous)
    if choices.is_empty() { break }

    for urgency in [Urgency.desirable, Urgency.necessary] {
      if choices.any(it => it.urgency == urgency) { choices.retain(it => it.urgency == urgency) }
    }

    slowest = choices.map(it => it.worsening.percent).min()
    choices.retain(it => it.worsening.percent == slowest)
    cheapest = choices.map(it => cost_after(jobs, year, taken + [it.number])).min()
    choices.retain(it => cost_after(jobs, year, taken + [it.number]) == cheapest)
    taken.push(choices.map(it => it.number).sorted()[choices.size - 1])
  }

  for number in taken.reversed() {
    others = taken.filter(it => it != number)
    if cost_after(jobs, year, others) <= budget { taken = others }
  }

  var lines = List<(Int, Int)>()
  for at, number in taken {
    saving = cost_after(jobs, year, taken[..at]) - cost_after(jobs, year, taken[..at + 1])
    lines.push((number, saving))
  }

  (lines, cost_after(jobs, year, taken))
}

fn cost_after(jobs: [Defect], year: Year, gone: [Int]) -> Int {
  Bill(year, jobs.filter(it => not gone.has(it.number))).total
}

// A generated job. There are few sizes and places, so that ties and shared scaffold are common.
data Job { bay: Few, bays: Few, levels: Few, price: Few, urgency: Urgency, worsening: Worsening }

type Few = Int where 0 <= it <= 3
type Jobs = List<Job> where it.size <= 16

// The numbers aren't in order.
fn survey_of(jobs: [Job]) -> List<Defect> {
  var survey = List<Defect>()
  for at, it in jobs {
    (from, to) = (it.bay * 5, (it.bay + it.bays + 1) * 5)
    survey.push(
      example(at * 7 % 17, from, to, it.levels * 4, it.urgency, it.worsening, it.price * 600)
    )
  }

  survey
}

test "the list is what the slow model gives, as the budget is squeezed to nothing" (
  jobs: Jobs,
  year: Year,
) {
  survey = survey_of(jobs)
  dangers = cost_after(survey.filter(it => it.urgency == :dangerous), year, [])
  var budget = cost_after(survey, year, [])
  while budget >= max(0, dangers - 1) {
    expected = listed_slowly(survey, year, budget)
    expect listed_at(survey, budget, year: year) == expected

    // The next budget is exactly what's left to pay for, and the one after is a pound less.
    budget = if expected is some((_, total)) and total < budget { total } else { budget - 1 }
  }
}

test "a list that's out of date defers nothing" {
  survey = [example(1), example(2)]
  var plan = all_in(2027, survey, budget: 3100)
  shown = deferral_list_for(survey, plan, 2027) else panic("the year is over its budget")
  plan.set_budget(2027, 3099)
  before = copy plan
  expect not defer_list(survey, edit plan, shown) and plan == before
}

test "a repair deferred with its list doesn't come straight back, however cheap its scaffold is" (
  jobs: Jobs,
  budget: u16,
) {
  survey = survey_of(jobs)
  var plan = all_in(2028, survey, Int(budget) / 2)
  shown = deferral_list_for(survey, plan, 2028) else return
  expect defer_list(survey, edit plan, shown)
  expect entries(survey, plan).count(it => it.status == :deferred) == shown.repairs.size
  expect plan.bill(survey, 2028).total == shown.total
}

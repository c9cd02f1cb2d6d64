import json
import ./defect { Urgency }
import ./examples { Sketch, empty_plan, example, sketched }
import ./queue { Status, entries }

fn statuses(surveyed: [Defect], plan: Plan) -> List<Status> {
  entries(plan.revisions.survey(surveyed), plan).map(entry => entry.status)
}

test "a new defect awaits a verdict, even if one was left under its number" {
  var plan = empty_plan()
  plan.pencil_in(201, 2031)
  expect add(edit plan, example(0, urgency: :dangerous)) == 201
  expect statuses([], plan) == [Status.waiting]
}

fn keeps_year(year: Year, was: Urgency, now: Urgency) -> Bool {
  var plan = empty_plan()
  plan.pencil_in(1, year)
  amend([example(1, urgency: was)], edit plan, example(1, urgency: now, estimate: 9_999_999))
  plan.year_of(1) == year
}

test keeps_year {
  2027, :necessary, :dangerous => true
  2028, :necessary, :dangerous => false
  2028, :urgent, :dangerous    => false
  2028, :necessary, :urgent    => true
  2029, :necessary, :urgent    => false
  2031, :desirable, :necessary => true
  2031, :dangerous, :dangerous => true
  2031, :dangerous, :urgent    => true
}

fn stays_deferred(original: Defect, amended: Defect) -> Bool {
  var plan = empty_plan()
  plan.defer([original], original)
  amend([original], edit plan, amended)
  statuses([original], plan) == [Status.deferred]
}

test "a deferral stands unless the repair is more urgent, cheaper, or needs other scaffold" {
  standing = [
    example(1, urgency: :desirable), example(1, estimate: 1001), example(1, worsening: :rapid),
    example(1, height: 9), example(1, from: 3, to: 4), Defect { ..example(1), part: :spire },
  ]
  for amended in standing { expect stays_deferred(example(1), amended) }

  reopening = [
    example(1, urgency: :urgent), example(1, estimate: 999), example(1, height: 8),
    example(1, height: 13), example(1, height: 2), example(1, to: 6), example(1, from: 5, to: 10),
  ]
  for amended in reopening { expect not stays_deferred(example(1), amended) }
}

test "a repair that moves along the ground needs no other scaffold, so it stays deferred" {
  expect stays_deferred(example(1, height: 2), example(1, from: 50, to: 60, height: 0))
}

test "a repair that has returned loses its deferral by the same rule" {
  surveyed = [example(1), example(2)]
  var plan = empty_plan()
  plan.defer(surveyed, surveyed[0])
  plan.give_year(surveyed, 2, 2029)

  amend(surveyed, edit plan, example(1, estimate: 2000))
  expect statuses(surveyed, plan)[0] == :returned(2029)

  // This is a fall from the estimate that it has now, though not from the surveyor's.
  amend(surveyed, edit plan, example(1, estimate: 1500))
  expect statuses(surveyed, plan)[0] == :waiting
}

test "scaffold that moves brings back its new neighbor, and leaves its old one deferred" {
  surveyed = [example(1), example(2), example(3, from: 5, to: 10)]
  var plan = empty_plan()
  for neighbor in surveyed[1..] { plan.defer(surveyed, neighbor) }
  plan.give_year(surveyed, 1, 2028)
  amend(surveyed, edit plan, example(1, from: 5, to: 10))

  expect statuses(surveyed, plan) == [Status.scheduled(2028), :deferred, :returned(2028)]
}

test "an amendment is as forecast, is saved, and leaves no trace if it's taken back" (
  first: Sketch,
  others: List<Sketch>,
  new: Sketch,
) {
  (surveyed, start) = sketched([first] + others, 50_000)
  amended = sketched([new], 0).0[0]
  var plan = copy start
  amend(surveyed, edit plan, surveyed[0])
  expect plan == start

  amend(surveyed, edit plan, amended)
  survey = plan.revisions.survey(surveyed)
  expect survey == [amended] + surveyed[1..] and json.try_decode<Plan>(json.encode(plan)) == plan
  expect forecast(surveyed, start, surveyed[0], amended) == start.year_of(0).map(year => Forecast {
    year,
    total: plan.bill(survey, year).total,
    stays: plan.year_of(0) == year,
  })

  amend(surveyed, edit plan, surveyed[0])
  expect plan.revisions == start.revisions
}

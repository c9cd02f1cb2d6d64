// What a change to the survey does to the plan.
import ./bill { Bill }
import ./defect { Defect }
import ./plan { Plan }
import ./years { Year }

// `amended` takes the place of the defect that has its number, if the survey still has one.
pub fn amend(surveyed: [Defect], edit plan: Plan, amended: Defect) {
  start = copy plan
  earlier = start.revisions.survey(surveyed)
  original = earlier.first_where(it => it.number == amended.number) else return

  plan.revisions.amend(surveyed, amended)
  survey = plan.revisions.survey(surveyed)
  if loses_verdict(start, original, amended) { plan.reopen(amended.number) }

  year = plan.year_of(amended.number) else return
  before = start.bill(earlier, year).scaffold
  after = plan.bill(survey, year).scaffold
  plan.forget_lost_scaffold(survey, year, before, after)
}

pub fn loses_verdict(plan: Plan, original: Defect, amended: Defect) -> Bool {
  is_more_urgent = Int(amended.urgency) < Int(original.urgency)
  match plan.verdicts.get(amended.number) else return false {
    :scheduled(year) => is_more_urgent and year > amended.urgency.due
    :deferred(_) => is_more_urgent
      or amended.estimate < original.estimate
      or not need_same_scaffold(original, amended)
  }
}

// Work that's done from the ground needs no bays, wherever it is.
fn need_same_scaffold(one: Defect, other: Defect) -> Bool {
  one.reach() == other.reach() or (one.reach().level == 0 and other.reach().level == 0)
}

// What a planned repair's year will cost once it's amended, whether or not it `stays` there.
pub data Forecast { year: Year, total: Int, stays: Bool }

// It's none if the repair has no year.
pub fn forecast(survey: [Defect], plan: Plan, original: Defect, amended: Defect) -> Forecast? {
  year = try plan.year_of(amended.number)
  stays = not loses_verdict(plan, original, amended)
  jobs = survey
    .map(it => if it.number == amended.number { amended } else { it })
    .filter(it => plan.year_of(it.number) == year and (stays or it.number != amended.number))
  Forecast { year, total: Bill(year, jobs).total, stays }
}

pub fn strike_out(edit plan: Plan, number: Int) {
  plan.revisions.strike_out(number)
  plan.reopen(number)
}

// It lost its verdict when it was struck out, so it comes back awaiting one.
pub fn restore(edit plan: Plan, number: Int) { plan.revisions.restore(number) }

// The numbers of the defects that only one of two surveys has, or that they describe differently.
pub fn differing(one: [Defect], other: [Defect]) -> List<Int> {
  unmatched = one.filter(it => not other.has(it)) + other.filter(it => not one.has(it))
  Set.of(unmatched.map(it => it.number)).keys()
}

// Makes a revision in a plan, with all that it does to the verdicts.
import ./bill { Bill }
import ./defect { Defect, Urgency }
import ./plan {
  Plan, decide_alike_but_for, differ_only_at, extras_are_left_to_hire, misses_no_return,
}
import ./revisions { is_well_numbered, replacing }
import ./scaffold { Bay, Level }
import ./years { Year }

// Returns the number that it was given, or none if there are no more.
pub fn add(edit plan: Plan, defect: Defect) -> Int? {
  claim if result is some(given) {
    not plan.verdicts.has(given) and differ_only_at(given, old plan, plan)
  } else {
    identical(plan, old plan)
  }

  number = try plan.revisions.add(defect)

  // A tab with an older version of the page drops added defects, but keeps their verdicts.
  plan.reopen(number)
  number
}

// `amended` takes the place of the defect that has its number, if the survey still has one.
pub fn amend(surveyed: [Defect], edit plan: Plan, amended: Defect) {
  proved require is_well_numbered(surveyed)
  spec was = (old plan).revisions.survey(surveyed)
  spec now = replacing(was, amended)
  spec number = amended.number

  // No other defect changes, no other repair is moved, deferred or reopened, and no budget changes.
  claim identical(plan.revisions.survey(surveyed), now)
  claim decide_alike_but_for(number, old plan, plan)

  // Its own verdict is either lost or just as it was.
  claim every it in was {
    if it.number == number {
      plan.verdicts.get(number)
        == if loses_verdict(old plan, it, amended) { none } else { (old plan).verdicts.get(number) }
    }
  }

  // A new danger is never left deferred, or waiting for a later year.
  claim every it in was {
    if it.number == number and it.urgency != :dangerous and amended.urgency == :dangerous {
      plan.year_of(number) == 2027 or not plan.verdicts.has(number)
    }
  }

  // The year that it had costs exactly what was forecast.
  claim every it in was {
    if it.number == number and forecast(was, old plan, it, amended) is some(said) {
      plan.cost_in(now, said.year) == said.total
        and said.stays == (plan.year_of(number) == said.year)
    }
  }

  // Its scaffold brings deferred repairs back, as a verdict's does.
  claim if plan.year_of(number) is some(its_year) {
    misses_no_return(was, old plan, now, plan, its_year)
  }

  start = copy plan
  earlier = start.revisions.survey(surveyed)
  original = earlier.first_where(it => it.number == amended.number) else return

  plan.revisions.amend(surveyed, amended)
  survey = plan.revisions.survey(surveyed)
  if loses_verdict(start, original, amended) { plan.reopen(amended.number) }

  year = plan.year_of(amended.number) else return
  before = start.bill(earlier, year).scaffold
  proof extras_are_left_to_hire(earlier, start, year, before)
  plan.bring_back(survey, year, before)

  // The amended repair has a year, so each one that hasn't is as it was.
  prove every other in survey {
    if plan.year_of(other.number) is none {
      earlier.has(other) and start.year_of(other.number) is none
    }
  }
}

pub fn loses_verdict(plan: Plan, original: Defect, amended: Defect) -> Bool {
  claim result == match plan.verdicts.get(amended.number) {
    none => false
    some(:scheduled(year)) => rises(original.urgency, amended.urgency)
      and ((amended.urgency == :dangerous and year > 2027)
        or (amended.urgency == :urgent and year > 2028))
    some(:deferred(_)) => rises(original.urgency, amended.urgency)
      or amended.estimate < original.estimate
      or not need_same_scaffold(original, amended)
  }

  is_more_urgent = Int(amended.urgency) < Int(original.urgency)
  match plan.verdicts.get(amended.number) else return false {
    :scheduled(year) => is_more_urgent and year > amended.urgency.due
    :deferred(_) => is_more_urgent
      or amended.estimate < original.estimate
      or not need_same_scaffold(original, amended)
  }
}

spec fn rises(from: Urgency, to: Urgency) -> Bool {
  match from {
    :dangerous => false
    :urgent => to == :dangerous
    :necessary => to is :dangerous | :urgent
    :desirable => to != :desirable
  }
}

// Work that's done from the ground needs no bays, wherever it is.
fn need_same_scaffold(one: Defect, other: Defect) -> Bool {
  claim result == every bay: Bay {
    every level: Level {
      one.reach().needs(bay, level) == other.reach().needs(bay, level)
    }
  }

  one.reach() == other.reach() or (one.reach().level == 0 and other.reach().level == 0)
}

// What a planned repair's year will cost once it's amended, whether or not it `stays` there.
pub data Forecast { year: Year, total: Int, stays: Bool }

// It's none if the repair has no year.
pub fn forecast(survey: [Defect], plan: Plan, original: Defect, amended: Defect) -> Forecast? {
  claim result?.year == plan.year_of(amended.number)

  year = try plan.year_of(amended.number)
  stays = not loses_verdict(plan, original, amended)
  jobs = survey
    .map(it => if it.number == amended.number { amended } else { it })
    .filter(it => plan.year_of(it.number) == year and (stays or it.number != amended.number))
  Forecast { year, total: Bill(year, jobs).total, stays }
}

pub fn strike_out(edit plan: Plan, number: Int) {
  claim not plan.verdicts.has(number) and differ_only_at(number, old plan, plan)
  claim only_strikes(old plan, plan, number, true)

  plan.revisions.strike_out(number)
  plan.reopen(number)
}

// It lost its verdict when it was struck out, so it comes back awaiting one.
pub fn restore(edit plan: Plan, number: Int) {
  claim identical(plan.verdicts, (old plan).verdicts) and plan.budgets == (old plan).budgets
  claim only_strikes(old plan, plan, number, false)

  plan.revisions.restore(number)
}

// The register is as it was, apart from whether this one defect is struck out.
spec fn only_strikes(before: Plan, after: Plan, number: Int, is_struck_out: Bool) -> Bool {
  identical(after.revisions.amended, before.revisions.amended)
    and identical(after.revisions.added, before.revisions.added)
    and every it: Int {
      after.revisions.struck_out.has(it)
        == if it == number { is_struck_out } else { before.revisions.struck_out.has(it) }
    }
}

// The numbers of the defects that only one of two surveys has, or that they describe differently.
pub fn differing(one: [Defect], other: [Defect]) -> List<Int> {
  unmatched = one.filter(it => not other.has(it)) + other.filter(it => not one.has(it))
  Set.of(unmatched.map(it => it.number)).keys()
}

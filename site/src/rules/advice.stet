// The verdict that the page suggests for a repair. The committee is free to ignore it.
import ./costs { cost_of, hire_grows, is_cheap_hire, reaches_of, work_of }
import ./defect { Defect, are_numbered_apart }
import ./plan { Plan, cost_with_one_more, decide_alike_but_for, differ_only_at, same_others }
import ./queue { entries, is_in_queue, open_entries }
import ./quote { Quote, is_cheap }
import ./reserve { harmless_years, with_dangers }
import ./years { Year, first_year }

part proofs/advice

// The first three give the repair a year, and the others defer it.
pub type Advice =
  | make_safe
  | in_time(year: Year)
  | late(year: Year)
  | await_scaffold
  | year_is_full(year: Year)
  | money_is_needed
  | no_money

// It's none if the advice is to defer.
pub fn Advice.year(self) -> Year? {
  match self {
    :make_safe => first_year
    :in_time(year) | :late(year) => year
    :await_scaffold | :year_is_full(_) | :money_is_needed | :no_money => none
  }
}

pub fn advice_for(survey: [Defect], plan: Plan, defect: Defect) -> Advice {
  // A dangerous defect is never suggested for deferral, or even for a later year.
  claim if defect.urgency == :dangerous { result.year() == first_year }

  // Nothing but a danger is ever a reason to overspend.
  claim if defect.urgency != :dangerous and result.year() is some(year) {
    plan.left_after(survey, defect, year) >= 0
  }

  // Nor does it take the money for any danger that has no year yet, even one that's deferred.
  claim if defect.urgency != :dangerous and result.year() == first_year {
    cost_of(with_dangers(survey, plan, defect), first_year) <= plan.budget(first_year)
  }

  // It's given a year exactly when it's worth doing in one that can spare the money.
  spec harmless = harmless_years(survey, plan, defect)
  claim if defect.urgency != :dangerous {
    (result.year() is not none) == any year: Year {
      can_spare(survey, plan, defect, harmless, year) and is_worth_doing(survey, plan, defect, year)
    }
  }

  // The reason that's shown for that year is true.
  claim if result is :in_time(chosen) {
    chosen <= defect.urgency.due
      and can_spare(survey, plan, defect, harmless, chosen)
      and every year: Year {
        if year <= defect.urgency.due and can_spare(survey, plan, defect, harmless, year) {
          price_in(survey, plan, defect, chosen) <= price_in(survey, plan, defect, year)
        }
      }
  }

  claim if result is :late(chosen) {
    chosen > defect.urgency.due
      and can_spare(survey, plan, defect, harmless, chosen)
      and every year: Year {
        if can_spare(survey, plan, defect, harmless, year) { chosen <= year }
      }
  }

  quotes = plan.quotes(survey, defect)
  prove every at, quote in quotes { quote.year == first_year + at }
  prove every quote in quotes {
    quote.left == plan.left_after(survey, defect, quote.year)
      and quote.total == price_in(survey, plan, defect, quote.year)
      and is_worthwhile(defect, quote) == is_worth_doing(survey, plan, defect, quote.year)
  }

  spec spare = quotes.filter(quote => quote.left >= 0 and harmless.has(quote.year))
  prove every quote in spare {
    quotes.has(quote) and can_spare(survey, plan, defect, harmless, quote.year)
  }

  prove every year: Year {
    if can_spare(survey, plan, defect, harmless, year) { spare.has(quotes[year - first_year]) }
  }

  prove every quote in spare { spare[0].year <= quote.year }
  choose(defect, quotes, harmless_years(survey, plan, defect))
}

pub spec fn can_spare(
  survey: [Defect],
  plan: Plan,
  defect: Defect,
  harmless: [Year],
  year: Year,
) -> Bool {
  plan.left_after(survey, defect, year) >= 0 and harmless.has(year)
}

// A necessary repair needs scaffold that's cheap or costs no more than the work, and a desirable
// one needs it to be cheap.
pub spec fn is_worth_doing(survey: [Defect], plan: Plan, defect: Defect, year: Year) -> Bool {
  left = plan.left_to_hire(survey, defect, year)
  defect.urgency is :dangerous | :urgent
    or is_cheap_hire(left, defect)
    or (defect.urgency == :necessary and left <= work_of(defect, year))
}

pub spec fn price_in(survey: [Defect], plan: Plan, defect: Defect, year: Year) -> Int {
  work_of(defect, year) + plan.left_to_hire(survey, defect, year)
}

fn choose(defect: Defect, quotes: [Quote], harmless: [Year]) -> Advice {
  claim if defect.urgency == :dangerous { result.year() == first_year }

  claim if defect.urgency != :dangerous and result.year() is some(year) {
    quotes.any(quote => quote.year == year and quote.left >= 0)
  }

  spec spare = quotes.filter(quote => quote.left >= 0 and harmless.has(quote.year))
  claim if defect.urgency != :dangerous {
    (result.year() is not none) == spare.any(quote => is_worthwhile(defect, quote))
  }

  claim if result is :in_time(year) {
    year <= defect.urgency.due
      and spare.any(
        chosen => chosen.year == year
          and spare.all(quote => quote.year > defect.urgency.due or chosen.total <= quote.total)
      )
  }

  claim if result is :late(year) {
    spare.size > 0 and spare[0].year == year and spare.all(quote => quote.year > defect.urgency.due)
  }

  if defect.is_dangerous() { return :make_safe }

  if not quotes.any(quote => quote.left >= 0) { return :no_money }

  worthwhile = quotes.filter(quote => is_worthwhile(defect, quote))
  best = worthwhile.min_by(quote => quote.total) else return :await_scaffold
  if not worthwhile.any(quote => quote.left >= 0) { return :year_is_full(best.year) }

  allowed = quotes.filter(quote => quote.left >= 0 and harmless.has(quote.year))
  if not allowed.any(quote => is_worthwhile(defect, quote)) { return :money_is_needed }

  // Once it's worth doing at all, the price decides, even if that means hiring new scaffold.
  in_time = allowed.filter(quote => quote.year <= defect.urgency.due)
  if in_time.min_by(quote => quote.total) is some(cheapest) { return :in_time(cheapest.year) }
  :late(allowed[0].year)
}

// The less a repair matters, the less scaffold it justifies.
fn is_worthwhile(defect: Defect, quote: Quote) -> Bool {
  match defect.urgency {
    :dangerous | :urgent => true
    :necessary => quote.access <= quote.work or is_cheap(quote.access, defect)
    :desirable => is_cheap(quote.access, defect)
  }
}

// Takes the advice on each repair in turn, until the queue is empty.
pub fn follow_advice(survey: [Defect], edit plan: Plan) {
  proved require are_numbered_apart(survey)

  // It ends, since a deferred repair can only return when another is given a year.
  claim terminates
  claim every defect in survey { not is_in_queue(survey, plan, defect) }

  claim keeps_choices(survey, old plan, plan)
  claim puts_off_no_danger(survey, old plan, plan)
  claim overspends_only_for_dangers(survey, old plan, plan)

  // It defers nothing that wasn't suggested for deferral.
  claim before Plan.defer(current, _, defect) { advice_for(survey, current, defect).year() is none }

  spec start = plan
  loop {
    // Each step keeps the rules above, and leaves room in the budget for the dangers to come.
    invariant is_sound_so_far(survey, start, plan)
    decreases (
      survey.count(it => plan.year_of(it.number) is none),
      survey.count(it => is_in_queue(survey, plan, it)),
    )

    queue = open_entries(entries(survey, plan))
    prove overspends_only_for_dangers(survey, start, plan) by {
      jobs_are_paid_for(survey, start, plan)
    }

    next = queue.first() else return
    prove survey.has(next.defect) and is_in_queue(survey, plan, next.defect)

    spec before = plan
    if advice_for(survey, plan, next.defect).year() is some(year) {
      plan.give_year(survey, next.defect.number, year)
      proof scheduling_is_sound(survey, start, before, plan, next.defect, year)
    } else {
      plan.defer(survey, next.defect)
      proof deferring_is_sound(survey, start, before, plan, next.defect)
    }
  }
}

// The budgets are as they were, and so is each year that had been chosen.
pub spec fn keeps_choices(survey: [Defect], before: Plan, after: Plan) -> Bool {
  after.budgets == before.budgets and every defect in survey {
    before.year_of(defect.number) is none
      or after.year_of(defect.number) == before.year_of(defect.number)
  }
}

// Each danger is in the first year, or else is just as the committee left it.
pub spec fn puts_off_no_danger(survey: [Defect], before: Plan, after: Plan) -> Bool {
  every defect in survey {
    defect.urgency != :dangerous
      or after.year_of(defect.number) == first_year
      or (after.year_of(defect.number) == before.year_of(defect.number)
        and after.verdicts.has(defect.number) == before.verdicts.has(defect.number))
  }
}

// A year that has been given anything but a danger is within its budget.
pub spec fn overspends_only_for_dangers(survey: [Defect], before: Plan, after: Plan) -> Bool {
  every year: Year {
    if gains_lesser_repair(survey, before, after, year) {
      after.cost_in(survey, year) <= after.budget(year)
    }
  }
}

pub spec fn gains_lesser_repair(survey: [Defect], before: Plan, after: Plan, year: Year) -> Bool {
  survey.any(
    it => it.urgency != :dangerous
      and before.year_of(it.number) is none
      and after.year_of(it.number) == year
  )
}

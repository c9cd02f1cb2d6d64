// The verdict that the page suggests for a repair. The committee is free to ignore it.
import ./defect { Defect }
import ./plan { Plan }
import ./queue { entries, open_entries }
import ./quote { Quote, is_cheap }
import ./reserve { harmless_years }
import ./years { Year, first_year }

// The first three give the repair a year, and the others defer it.
pub type Advice =
  | make_safe
  | in_time(year: Year)
  | late(year: Year)
  | await_scaffold
  | year_is_full(year: Year)
  | money_is_needed
  | no_money

// It's none if the advice is to defer.
pub fn Advice.year(self) -> Year? {
  match self {
    :make_safe => first_year
    :in_time(year) | :late(year) => year
    :await_scaffold | :year_is_full(_) | :money_is_needed | :no_money => none
  }
}

pub fn advice_for(survey: [Defect], plan: Plan, defect: Defect) -> Advice {
  // A dangerous defect is never suggested for deferral, or even for a later year.
  claim if defect.urgency == :dangerous { result.year() == first_year }

  // Nothing but a danger is ever a reason to overspend.
  claim if defect.urgency != :dangerous and result.year() is some(year) {
    plan.quote(survey, defect, year).left >= 0
  }

  choose(defect, plan.quotes(survey, defect), harmless_years(survey, plan, defect))
}

fn choose(defect: Defect, quotes: [Quote], harmless: [Year]) -> Advice {
  claim if defect.urgency == :dangerous { result.year() == first_year }

  claim if defect.urgency != :dangerous and result.year() is some(year) {
    quotes.any(quote => quote.year == year and quote.left >= 0)
  }

  if defect.is_dangerous() { return :make_safe }

  if not quotes.any(quote => quote.left >= 0) { return :no_money }

  worthwhile = quotes.filter(quote => is_worthwhile(defect, quote))
  best = worthwhile.min_by(quote => quote.total) else return :await_scaffold
  if not worthwhile.any(quote => quote.left >= 0) { return :year_is_full(best.year) }

  allowed = quotes.filter(quote => quote.left >= 0 and harmless.has(quote.year))
  if not allowed.any(quote => is_worthwhile(defect, quote)) { return :money_is_needed }

  // Once it's worth doing at all, the price decides, even if that means hiring new scaffold.
  in_time = allowed.filter(quote => quote.year <= defect.urgency.due)
  if in_time.min_by(quote => quote.total) is some(cheapest) { return :in_time(cheapest.year) }
  :late(allowed[0].year)
}

// The less a repair matters, the less scaffold it justifies.
fn is_worthwhile(defect: Defect, quote: Quote) -> Bool {
  match defect.urgency {
    :dangerous | :urgent => true
    :necessary => quote.access <= quote.work or is_cheap(quote.access, defect)
    :desirable => is_cheap(quote.access, defect)
  }
}

// Takes the advice on each repair in turn, until the queue is empty. That happens in the end,
// since a deferred repair can only return when another is given a year.
pub fn follow_advice(survey: [Defect], edit plan: Plan) {
  loop {
    queue = open_entries(entries(survey, plan))
    next = queue.first() else return
    if advice_for(survey, plan, next.defect).year() is some(year) {
      plan.schedule(next.defect.number, year)
    } else {
      plan.defer(survey, next.defect)
    }
  }
}

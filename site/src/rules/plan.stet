// The committee's verdicts and budgets. This is all that's saved, and the rest is worked out.
import json { Json }
import ./bill { Bill }
import ./defect { Defect }
import ./quote { Quote }
import ./years { Budget, Budgets, ByYear, Year, first_year, years }

// A deferral keeps what the repair's scaffold would have cost in each year at the time, so that
// only scaffold that's new since then can bring it back.
pub type Verdict = scheduled(year: Year) | deferred(access_then: ByYear)
pub Verdict is Json

// The verdicts are by the defect's number, so a repair can't be in two years.
pub data Plan { verdicts: Map<Int, Verdict> = Map(), budgets: Budgets }
pub Plan is Json

pub fn Plan.budget(self, year: Year) -> Budget { @budgets[year - first_year] }

pub fn Plan.set_budget(edit self, year: Year, pounds: Budget) {
  @budgets[year - first_year] = pounds
}

pub fn Plan.year_of(self, number: Int) -> Year? {
  if @verdicts.get(number) is some(:scheduled(year)) { year } else { none }
}

pub fn Plan.bill(self, survey: [Defect], year: Year) -> Bill {
  // It has the repairs that were given this year, and no others.
  claim result.year == year
  claim result.lines.map(line => line.defect) == survey.filter(it => @year_of(it.number) == year)

  Bill(year, survey.filter(defect => @year_of(defect.number) == year))
}

pub fn Plan.bills(self, survey: [Defect]) -> List<Bill> { years.map(year => @bill(survey, year)) }

// If the repair has a year already, it's priced as if it hadn't, or it would seem to get its own
// scaffold for nothing.
pub fn Plan.quote(self, survey: [Defect], defect: Defect, year: Year) -> Quote {
  others = survey.filter(it => it.number != defect.number and @year_of(it.number) == year)
  Quote(defect, Bill(year, others), @budget(year))
}

pub fn Plan.quotes(self, survey: [Defect], defect: Defect) -> List<Quote> {
  years.map(year => @quote(survey, defect, year))
}

pub fn Plan.schedule(edit self, number: Int, year: Year) { @verdicts[number] = :scheduled(year) }

pub fn Plan.defer(edit self, survey: [Defect], defect: Defect) {
  @verdicts[defect.number] = :deferred(@quotes(survey, defect).map(quote => quote.access))
}

pub fn Plan.reopen(edit self, number: Int) { _ = @verdicts.swap_remove(number) }

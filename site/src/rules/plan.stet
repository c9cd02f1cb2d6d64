// The committee's verdicts, its budgets and its changes to the survey. This is all that's saved,
// and the rest is worked out.
import json { Json }
import ./bill { Bill }
import ./costs {
  cost_of, extra_is_hire_added, hire_added, hire_grows, hire_of, is_cheap_hire, reaches_of, work_of,
}
import ./defect { Defect, are_numbered_apart }
import ./queue { is_in_queue, is_newly_cheap }
import ./quote { Quote }
import ./revisions { Revisions }
import ./scaffold { Scaffold }
import ./years { Budget, Budgets, ByYear, Year, first_year, year_count, years }

part proofs/plan

// A deferral keeps what the repair's scaffold would have cost in each year at the time, so that
// only scaffold that's new since then can bring it back. `bring_back` raises a price that
// depended on scaffold that has come down.
pub type Verdict = scheduled(year: Year) | deferred(access_then: ByYear)
pub Verdict is Json

// The verdicts are by the defect's number, so a repair can't be in two years. Only this file can
// write them, so app.stet's claims about its functions cover every way to give one.
pub type Plan {
  pub readonly verdicts: Map<Int, Verdict> = Map(),
  pub budgets: Budgets,
  pub revisions: Revisions = Revisions(),
}

pub Plan is Json

pub fn Plan.new(budgets: Budgets) -> Plan { Plan { budgets } }

pub fn Plan.budget(self, year: Year) -> Budget { @budgets[year - first_year] }

pub fn Plan.set_budget(edit self, year: Year, pounds: Budget) {
  claim every it: Year {
    @budget(it) == if it == year { pounds } else { old @budget(it) }
  }

  claim identical(@verdicts, old @verdicts)

  @budgets[year - first_year] = pounds
}

pub fn Plan.with_budget(self, year: Year, pounds: Budget) -> Plan {
  var changed = copy self
  changed.set_budget(year, pounds)
  changed
}

pub fn Plan.year_of(self, number: Int) -> Year? {
  claim every year: Year {
    (result == year) == (@verdicts.get(number) == some(:scheduled(year)))
  }

  if @verdicts.get(number) is some(:scheduled(year)) { year } else { none }
}

pub fn Plan.bill(self, survey: [Defect], year: Year) -> Bill {
  // It has the repairs that were given this year, and no others.
  claim result.year == year
  claim identical(result.lines.map(line => line.defect), @jobs_in(survey, year))
  claim result.scaffold.serves_exactly(reaches_of(@jobs_in(survey, year)))
  claim result.access == hire_of(reaches_of(@jobs_in(survey, year)))
  claim result.total == @cost_in(survey, year)

  Bill(year, survey.filter(defect => @year_of(defect.number) == year))
}

pub fn Plan.bills(self, survey: [Defect]) -> List<Bill> {
  // Every year has its bill, once and in order.
  claim result.size == year_count
  claim every year: Year { identical(result[year - first_year], @bill(survey, year)) }

  years.map(year => @bill(survey, year))
}

// If the repair has a year already, it's priced as if it hadn't, or it would seem to get its own
// scaffold for nothing.
pub fn Plan.quote(self, survey: [Defect], defect: Defect, year: Year) -> Quote {
  claim result.year == year and result.work == work_of(defect, year)
  claim result.access == @left_to_hire(survey, defect, year)
  claim result.total == result.work + result.access
  claim result.left == @left_after(survey, defect, year)

  others = survey.filter(it => it.number != defect.number and @year_of(it.number) == year)
  bill = Bill(year, others)
  proof extra_is_hire_added(bill.scaffold, reaches_of(others), defect.reach())
  Quote(defect, bill, @budget(year))
}

pub fn Plan.quotes(self, survey: [Defect], defect: Defect) -> List<Quote> {
  claim result.size == year_count
  claim every year: Year { result[year - first_year] == @quote(survey, defect, year) }

  years.map(year => @quote(survey, defect, year))
}

// Sets the year and nothing else, so it's only for a plan that's being tried out.
pub fn Plan.pencil_in(edit self, number: Int, year: Year) {
  claim @year_of(number) == year and differ_only_at(number, old self, self)

  @verdicts[number] = :scheduled(year)
}

// Gives a repair its year as a verdict, which may bring deferred repairs back.
pub fn Plan.give_year(edit self, survey: [Defect], number: Int, year: Year) {
  proved require are_numbered_apart(survey)
  claim @year_of(number) == year and decide_alike_but_for(number, old self, self)
  claim identical(@revisions, old @revisions)
  claim misses_no_return(survey, old self, survey, self, year)

  // A deferral that it makes no cheaper is left just as it was.
  claim every other in survey {
    other.number == number
      or @left_to_hire(survey, other, year) < (old self).left_to_hire(survey, other, year)
      or @verdicts.get(other.number) == (old @verdicts).get(other.number)
  }

  // The price that a deferral keeps only changes if the repair had become dearer than that, which
  // takes scaffold coming down. It then rises to what the repair cost just before this verdict.
  claim every other in survey {
    if (old @verdicts).get(other.number) is some(:deferred(then))
        and @verdicts.get(other.number) is some(:deferred(kept)) {
      only_catches_up(then, kept, year, (old self).left_to_hire(survey, other, year))
    }
  }

  before = @bill(survey, year).scaffold
  proof extras_are_left_to_hire(survey, self, year, before)
  @verdicts[number] = :scheduled(year)
  @bring_back(survey, year, before)
}

// A deferral's prices are as they were, except that this year's may have risen to `price`.
spec fn only_catches_up(then: ByYear, kept: ByYear, year: Year, price: Int) -> Bool {
  every it: Year {
    at = it - first_year
    kept[at] == then[at] or (it == year and then[at] < price and kept[at] == price)
  }
}

// Whatever happened earlier, each repair without a year that a change makes cheaper in this year,
// and leaves cheap, is then in the queue. `was` and `now` are the surveys of the two plans.
pub spec fn misses_no_return(
  was: [Defect],
  before: Plan,
  now: [Defect],
  after: Plan,
  year: Year,
) -> Bool {
  every other in now {
    left = after.left_to_hire(now, other, year)
    if after.year_of(other.number) is none
        and left < before.left_to_hire(was, other, year)
        and is_cheap_hire(left, other) {
      is_in_queue(now, after, other)
    }
  }
}

// Ends any change that may have added to a year's scaffold, which stood as `before` until then.
pub fn Plan.bring_back(edit self, survey: [Defect], year: Year, before: Scaffold) {
  proved require are_numbered_apart(survey)
  claim decide_alike(old self, self) and identical(@revisions, old @revisions)

  // A repair that the new scaffold makes cheap is in the queue. One that's no cheaper is untouched.
  claim every other in survey {
    left = @left_to_hire(survey, other, year)
    if @year_of(other.number) is none and left < before.extra_for(other.reach()) {
      is_in_queue(survey, self, other) or not is_cheap_hire(left, other)
    } else {
      @verdicts.get(other.number) == (old @verdicts).get(other.number)
    }
  }

  spec start = self
  after = @bill(survey, year).scaffold
  @forget_lost_scaffold(survey, year, before, after)

  proof same_jobs(survey, start, self, year)
  proof extras_are_left_to_hire(survey, self, year, after)
}

// Scaffold that stood when a repair was deferred may have come down since, and the low price that
// the deferral kept would then hide whatever replaces it.
fn Plan.forget_lost_scaffold(
  edit self,
  survey: [Defect],
  year: Year,
  before: Scaffold,
  after: Scaffold,
) {
  proved require are_numbered_apart(survey)
  claim decide_alike(old self, self) and identical(@revisions, old @revisions)
  claim every other in survey { is_repriced(old self, self, other, year, before, after) }

  spec start = self
  for at, other in survey {
    invariant decide_alike(start, self)
    invariant every done in 0..at { is_repriced(start, self, survey[done], year, before, after) }
    invariant every next in at..survey.size {
      @verdicts.get(survey[next].number) == start.verdicts.get(survey[next].number)
    }

    was = before.extra_for(other.reach())
    if after.extra_for(other.reach()) >= was { continue }
    if edit @verdicts.get(other.number) is some(:deferred(then)) {
      then[year - first_year] = max(then[year - first_year], was)
    }
  }
}

pub fn Plan.defer(edit self, survey: [Defect], defect: Defect) {
  claim differ_only_at(defect.number, old self, self) and identical(@revisions, old @revisions)

  // It records what the repair is quoted for scaffold in each year.
  claim @verdicts.get(defect.number) is some(:deferred(then)) and every year: Year {
    then[year - first_year] == (old self).left_to_hire(survey, defect, year)
  }

  @verdicts[defect.number] = :deferred(@quotes(survey, defect).map(quote => quote.access))
}

pub fn Plan.reopen(edit self, number: Int) {
  claim not @verdicts.has(number) and differ_only_at(number, old self, self)

  _ = @verdicts.swap_remove(number)
}

// The repairs that were given another verdict between two plans. Giving one a year can change the
// prices that its neighbors' deferrals keep, so those only count if no repair's year has changed.
pub fn Plan.changed_in(self, other: Plan, survey: [Defect]) -> List<Defect> {
  changed = survey.filter(it => other.verdicts.get(it.number) != @verdicts.get(it.number))
  if changed.all(it => other.year_of(it.number) == @year_of(it.number)) { return changed }
  changed.filter(it => not (other.is_deferred(it.number) and @is_deferred(it.number)))
}

fn Plan.is_deferred(self, number: Int) -> Bool { @verdicts.get(number) is some(:deferred(_)) }

// The two plans have the same budgets, and every other repair has the same year in both, or is
// deferred in both, or has no verdict in either.
pub spec fn decide_alike_but_for(number: Int, before: Plan, after: Plan) -> Bool {
  after.budgets == before.budgets and every other: Int {
    other == number
      or (after.year_of(other) == before.year_of(other)
        and after.verdicts.has(other) == before.verdicts.has(other))
  }
}

// The same, and the other deferrals have the same prices too.
pub spec fn differ_only_at(number: Int, before: Plan, after: Plan) -> Bool {
  after.budgets == before.budgets and every other: Int {
    other == number or after.verdicts.get(other) == before.verdicts.get(other)
  }
}

// A quote is kept to the pound. The year's cost rises by its total, and leaves what it said.
pub proof fn quote_is_kept(
  survey: [Defect],
  before: Plan,
  after: Plan,
  defect: Defect,
  year: Year,
) {
  require are_numbered_apart(survey) and survey.has(defect)
  require decide_alike_but_for(defect.number, before, after)
    and after.year_of(defect.number) == year

  spec quote = before.quote(survey, defect, year)
  claim after.cost_in(survey, year) == after.budget(year) - quote.left
  claim if before.year_of(defect.number) != year {
    after.cost_in(survey, year) == before.cost_in(survey, year) + quote.total
  }

  cost_with_one_more(survey, before, after, defect, year)
}

pub spec fn Plan.jobs_in(self, survey: [Defect], year: Year) -> [Defect] {
  survey.filter(it => @year_of(it.number) == year)
}

pub spec fn Plan.cost_in(self, survey: [Defect], year: Year) -> Int {
  cost_of(@jobs_in(survey, year), year)
}

// The year's jobs, apart from this repair.
pub spec fn Plan.others_in(self, survey: [Defect], defect: Defect, year: Year) -> [Defect] {
  survey.filter(it => it.number != defect.number and @year_of(it.number) == year)
}

// The price of the levels that this repair needs, and that none of the year's other jobs does.
pub spec fn Plan.left_to_hire(self, survey: [Defect], defect: Defect, year: Year) -> Int {
  hire_added(reaches_of(@others_in(survey, defect, year)), defect.reach())
}

// What the year's budget would have left, with this repair among its jobs.
pub spec fn Plan.left_after(self, survey: [Defect], defect: Defect, year: Year) -> Int {
  @budget(year)
    - cost_of(@others_in(survey, defect, year), year)
    - work_of(defect, year)
    - @left_to_hire(survey, defect, year)
}

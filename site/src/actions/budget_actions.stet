// Setting a year's budget, and deferring its list when it's over.
import ../committee
import ../rules/budgeting { change_budget }
import ../rules/deferral_list { DeferralList }
import ../rules/queue
import ../rules/years { Budget, Year }
import ../state/minute
import ../state/on_table

pub fn set_budget(year: Year, budget: Budget) {
  is_raise = budget > committee.plan.budget(year)
  before = copy committee.entries
  committee.change_with_survey((defects, plan) => change_budget(defects, edit plan, year, budget))
  if is_raise {
    returns = queue.opened_since(before, committee.entries).map(entry => entry.defect.number)
    minute.write(:budget_raised(year, budget, returns))
  } else {
    minute.write(:budget_set(year, budget))
  }
}

// Another tab may have saved a change that this one hasn't drawn yet, and then nothing is deferred.
pub fn defer_list(shown: DeferralList) {
  is_deferred = committee.change_with_survey(
    (defects, plan) => deferral_list.defer_list(defects, edit plan, shown)
  )
  if not is_deferred { return }
  minute.write(:list_deferred(shown.year, shown.repairs.size))
  on_table.take_first_in_queue()
}

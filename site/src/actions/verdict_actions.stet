// Giving verdicts, and taking them back.
import ../committee
import ../rules/advice
import ../rules/defect { Defect }
import ../rules/queue
import ../rules/years { Year, first_year }
import ../state/drawn_year
import ../state/minute
import ../state/on_table
import ./questions

// Gives the repair a year, or defers it if that's none.
pub action decide(shown: Defect, year: Year?) {
  skip if running

  var defect = copy shown
  if defect.is_dangerous() and year != first_year {
    if not await questions.confirm_delay(defect, year) { return }

    // Another tab may have changed the survey while the question was open.
    defect = committee.find(shown.number) else return
  }

  if year is some(chosen) { save_year(defect, chosen) } else { save_deferral(defect) }
  on_table.take_first_in_queue()
}

fn save_year(defect: Defect, year: Year) {
  quote = committee.plan.quote(committee.defects, defect, year)
  before = copy committee.entries
  is_repeated = committee.plan.year_of(defect.number) == year
  committee.change_with_survey((defects, plan) => plan.give_year(defects, defect.number, year))
  if is_repeated {
    minute.write(:kept_year(defect.number, year))
  } else {
    returned = queue.opened_since(before, committee.entries).size
    minute.write(:given_year(defect.number, year, quote.total, returned))
  }

  drawn_year.choose(year)
}

fn save_deferral(defect: Defect) {
  committee.change_with_survey((defects, plan) => plan.defer(defects, defect))
  minute.write(:deferred(defect.number))
}

pub fn reopen(defect: Defect) {
  committee.change(it => it.reopen(defect.number))
  minute.write(:reopened(defect.number))
  on_table.pick(defect.number)
}

pub fn follow_advice() {
  committee.change_with_survey((defects, plan) => advice.follow_advice(defects, edit plan))
  minute.write(:advice_followed)
  on_table.take_first_in_queue()
}

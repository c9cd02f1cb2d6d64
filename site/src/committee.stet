// The page's state: the saved plan, the repair that's on the table, and the ways to change them.
import storage
import ./rules/defect { Defect }
import ./rules/queue { Entry, open_entries }
import ./rules/years { Year, first_year }
import ./survey

live saved = storage.slot("plan", survey.opening_plan)

pub live plan = @saved.value
pub live bills = @plan.bills(survey.defects)
pub live entries = queue.entries(survey.defects, @plan)
pub live open = open_entries(@entries)

// The number of a repair that has been taken out of turn.
var picked: Int? = none

// The repair that's on the table. It's none once the queue is empty.
pub live current: Entry? = if @picked is some(number) {
  @entries.first_where(entry => entry.defect.number == number)
} else {
  @open.first()
}

var chosen_year: Year = first_year

// The year of a verdict that's being pointed at, which is drawn only for that long.
var previewed_year: Year? = none

pub live drawn_year: Year = @previewed_year else @chosen_year

pub fn show_year(year: Year) { (@chosen_year, @previewed_year) = (year, none) }

pub fn preview(year: Year?) { @previewed_year = year }

pub fn pick(number: Int) {
  @picked = number
  if @current?.status is some(:scheduled(year) | :returned(year)) { show_year(year) }
}

pub fn schedule(defect: Defect, year: Year) {
  @saved.change(it => it.schedule(defect.number, year))
  @picked = none
  show_year(year)
}

pub fn defer(defect: Defect) {
  @saved.change(it => it.defer(survey.defects, defect))
  @picked = none
}

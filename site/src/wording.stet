// How sums, places and advice are put into words.
import ./rules/advice { Advice }
import ./rules/bill { Bill }
import ./rules/defect { Defect, Worsening }
import ./rules/queue { Entry, Status }
import ./rules/revisions { Origin }
import ./rules/scaffold { Reach }

pub fn pounds(amount: Int) -> Text { "£{amount.with_commas()}" }

// Adds a period, unless whoever typed the text has ended it already.
pub fn sentence(text: Str) -> Text {
  if [".", "!", "?"].any(mark => text.ends_with(mark)) { text } else { "{text}." }
}

// People count the bays from 1.
pub fn bays(first: Int, last: Int) -> Text {
  if first == last { "Bay {first + 1}" } else { "Bays {first + 1}–{last + 1}" }
}

pub fn levels(count: Int) -> Text { count.with_noun("level", "levels") }

pub fn scaffold_needed(reach: Reach) -> Text {
  if reach.level == 0 { "None" } else { "{bays(reach.first, reach.last)}, {levels(reach.level)}" }
}

pub fn scaffold_of(bill: Bill) -> Text {
  count = bill.scaffold.heights.count(height => height > 0)
  if count == 0 { return "No scaffold" }
  "{count.with_noun("bay", "bays")} of scaffold, {pounds(bill.access)}"
}

pub fn rate_of(worsening: Worsening) -> Text {
  if worsening == :stable { "Stable" } else { "+{worsening.percent}% a year" }
}

pub fn reason_for(advice: Advice, defect: Defect) -> Text {
  match advice {
    :make_safe => "It could hurt someone, so do it this year, whatever it costs."
    :in_time(year) => "{year} is the cheapest year that's in time and has money to spare."
    :late(year) => "There's no money to spare by {defect.urgency.due}, and {year} is the first year that has any."
    :await_scaffold =>
      "It isn't worth its own scaffold. Defer it, and it returns if another job brings one."
    :year_is_full(year) =>
      "It's worth doing in {year}, but that year hasn't enough left. Defer it, or raise the budget."
    :money_is_needed =>
      "Defer it. The money is needed for dangerous or urgent repairs that have no year yet."
    :no_money => "No year has enough left for it. Defer it, or raise a budget."
  }
}

pub fn balance(budget: Int, spent: Int) -> Text {
  if spent > budget { "{pounds(spent - budget)} over" } else { "{pounds(budget - spent)} left" }
}

pub fn standing(status: Status) -> Text {
  match status {
    :waiting => "Awaiting a verdict"
    :returned(year) => "Cheap now, in {year}"
    :scheduled(year) => "Planned for {year}"
    :deferred => "Deferred"
  }
}

pub table mark_of(origin: Origin) -> Str {
  :surveyed   => ""
  :added      => "Added"
  :amended(_) => "Amended"
}

pub fn summary(entry: Entry) -> Text {
  defect = entry.defect
  "No. {defect.number}, {defect.title}. {defect.urgency.label}, {defect.height} m up, "
    + "{rate_of(defect.worsening).lower_ascii()}. {standing(entry.status)}."
}

pub fn risks(count: Int) -> Text {
  "{count.with_noun("pressing repair isn't", "pressing repairs aren't")} planned in time"
}

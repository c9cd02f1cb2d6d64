// Where each repair stands, and the order in which the committee takes those that are open.
import ./bill { Bill }
import ./costs { extra_is_hire_added, is_cheap_hire, reaches_of }
import ./defect { Defect }
import ./plan { Plan }
import ./quote { is_cheap }
import ./years { ByYear, Year, first_year, year_count }

part proofs/queue

// A repair that has `returned` was deferred, and has since become cheap to reach in that year.
pub type Status = waiting | returned(year: Year) | scheduled(year: Year) | deferred

pub fn Status.is_open(self) -> Bool { self is :waiting | :returned(_) }

pub data Entry { defect: Defect, status: Status }

// Every defect in the survey, with where it stands.
pub fn entries(survey: [Defect], plan: Plan) -> List<Entry> {
  claim result.map(entry => entry.defect) == survey
  claim every entry in result { stands_as(survey, plan, entry.defect, entry.status) }
  claim every entry in result {
    entry.status.is_open() == is_in_queue(survey, plan, entry.defect)
  }

  bills = plan.bills(survey)
  proof bills_give_statuses(survey, plan, bills)
  survey.map(defect => Entry { defect, status: status_of(defect, plan, bills) })
}

// A deferred repair returns exactly when some year has made it cheap, and names the first that has.
pub spec fn stands_as(survey: [Defect], plan: Plan, defect: Defect, status: Status) -> Bool {
  verdict = plan.verdicts.get(defect.number) else return status == :waiting
  match (verdict, status) {
    (:scheduled(year), _) => status == :scheduled(year)
    (:deferred(then), :deferred) => every year: Year {
      not is_newly_cheap(survey, plan, defect, then, year)
    }
    (:deferred(then), :returned(year)) => is_newly_cheap(survey, plan, defect, then, year)
      and every earlier: Year {
        earlier >= year or not is_newly_cheap(survey, plan, defect, then, earlier)
      }
    else => false
  }
}

// It needs a verdict, because it has had none or has returned.
pub spec fn is_in_queue(survey: [Defect], plan: Plan, defect: Defect) -> Bool {
  verdict = plan.verdicts.get(defect.number) else return true
  verdict is :deferred(then) and any year: Year { is_newly_cheap(survey, plan, defect, then, year) }
}

// A quarter or less of its scaffold is left to pay for, and that's less than when it was deferred.
pub spec fn is_newly_cheap(
  survey: [Defect],
  plan: Plan,
  defect: Defect,
  then: ByYear,
  year: Year,
) -> Bool {
  left = plan.left_to_hire(survey, defect, year)
  is_cheap_hire(left, defect) and left < then[year - first_year]
}

fn status_of(defect: Defect, plan: Plan, bills: [Bill]) -> Status {
  // A deferred repair returns exactly when some year's new scaffold has made it cheap.
  claim (result is :returned(_))
    == (plan.verdicts.get(defect.number) is some(:deferred(then))
      and bills.any(bill => has_made_cheap(bill, defect, then)))

  verdict = plan.verdicts.get(defect.number) else return :waiting
  match verdict {
    :scheduled(year) => :scheduled(year)
    :deferred(access_then) => {
      if year_of_return(defect, access_then, bills) is some(year) {
        :returned(year)
      } else {
        :deferred
      }
    }
  }
}

// The first year whose scaffold has made a deferred repair cheap, if any has.
fn year_of_return(defect: Defect, access_then: ByYear, bills: [Bill]) -> Year? {
  claim (result is none) == not bills.any(bill => has_made_cheap(bill, defect, access_then))
  claim if result is some(year) {
    bills.any(bill => bill.year == year and has_made_cheap(bill, defect, access_then))
  }

  bills.first_where(bill => has_made_cheap(bill, defect, access_then))?.year
}

fn has_made_cheap(bill: Bill, defect: Defect, access_then: ByYear) -> Bool {
  spec access_now = bill.scaffold.extra_for(defect.reach())
  claim result
    == (is_cheap_hire(access_now, defect) and access_now < access_then[bill.year - first_year])

  access = bill.scaffold.extra_for(defect.reach())
  is_cheap(access, defect) and access < access_then[bill.year - first_year]
}

// The repairs that need a verdict, in the order that they're put to the committee.
pub fn open_entries(all: [Entry]) -> List<Entry> {
  claim is_permutation(result, all.filter(entry => entry.status is :waiting | :returned(_)))

  // Nothing is put ahead of a dangerous defect.
  claim every later in 1..result.size {
    if result[later].defect.urgency == :dangerous { result[later - 1].defect.urgency == :dangerous }
  }

  var open = all.filter(entry => entry.status.is_open())
  open.sort_by(entry => (rank(entry), -entry.defect.worsening.percent, -entry.defect.height))
  open
}

// What has returned comes straight after the dangers, while its scaffold is fresh in mind.
fn rank(entry: Entry) -> Int {
  if entry.defect.is_dangerous() { return 0 }
  if entry.status is :returned(_) { return 1 }
  1 + Int(entry.defect.urgency)
}

// The repairs in the queue that were still deferred in the earlier list of entries, in the queue's
// order.
pub fn opened_since(earlier: [Entry], now: [Entry]) -> List<Entry> {
  deferred = Set.of(earlier.filter(it => it.status == :deferred).map(it => it.defect.number))
  open_entries(now).filter(entry => deferred.has(entry.defect.number))
}

// The dangerous and urgent repairs that have no year, or one that's too late.
pub fn at_risk(all: [Entry]) -> List<Entry> {
  claim result == all.filter(entry => match entry.defect.urgency {
    :dangerous => entry.status is not :scheduled(2027)
    :urgent => entry.status is not :scheduled(2027 | 2028)
    :necessary | :desirable => false
  })

  all.filter(entry => entry.defect.is_pressing() and not is_in_time(entry))
}

fn is_in_time(entry: Entry) -> Bool {
  entry.status is :scheduled(year) and year <= entry.defect.urgency.due
}

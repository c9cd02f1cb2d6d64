// What it would cost to add one repair to a year, given the scaffold that's already paid for.
import ./bill { Bill }
import ./defect { Defect }
import ./years { Year }

// `access` is the new scaffold alone. `left` is what the year's budget would have afterward, and is
// negative if the repair doesn't fit.
pub data Quote { key year: Year, work: Int, access: Int, total: Int, left: Int }

pub fn Quote.new(defect: Defect, bill: Bill, budget: Int) -> Quote {
  claim result.year == bill.year and result.work == defect.work_in(bill.year)
  claim result.access == bill.scaffold.extra_for(defect.reach())
  claim result.total == result.work + result.access
  claim result.left == budget - bill.total - result.total

  work = defect.work_in(bill.year)
  access = bill.scaffold.extra_for(defect.reach())
  total = work + access
  Quote { year: bill.year, work, access, total, left: budget - bill.total - total }
}

// A repair is cheap to reach once others have paid for three quarters of its scaffold.
pub fn is_cheap(access: Int, defect: Defect) -> Bool { access <= defect.reach().price_alone() / 4 }

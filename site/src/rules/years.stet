// A survey is made every five years, so that is how far the committee plans.

pub const first_year = 2027
pub const last_year = 2031
pub const year_count = last_year - first_year + 1

pub type Year = Int where first_year <= it <= last_year

pub const years: List<Year> = [2027, 2028, 2029, 2030, 2031]

// Nine digits is as much as the page has room to show.
pub type Budget = Int where 0 <= it <= 999_999_999, "A budget is from £0 to £999,999,999."

// These have a sum of pounds for each of the years, in order.
pub type Budgets = List<Budget> where it.size == year_count
pub type ByYear = List<Size> where it.size == year_count

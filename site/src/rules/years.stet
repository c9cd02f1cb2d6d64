// A survey is made every five years, so that is how far the committee plans.

pub const first_year = 2027
pub const last_year = 2031
pub const year_count = last_year - first_year + 1

pub type Year = Int where first_year <= it <= last_year

pub const years: List<Year> = [2027, 2028, 2029, 2030, 2031]

// A sum of pounds for each of those years, in order.
pub type ByYear = List<Size> where it.size == year_count

// The year whose scaffold is on the drawing.
import ../rules/years { Year, first_year }

var chosen: Year = first_year

// The year of a verdict that's being pointed at, which is drawn only for that long.
var previewed: Year? = none

pub live showing: Year = @previewed else @chosen

pub fn choose(year: Year) { (@chosen, @previewed) = (year, none) }

pub fn preview(year: Year?) { @previewed = year }

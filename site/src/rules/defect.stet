// A defect as the survey records it, and what follows from that alone.
import csv
import json { Json }
import ./costs { work_of }
import ./scaffold { Reach, bay_count, bay_meters, level_meters, top_level }
import ./years { Year, first_year, last_year }

// Work up to this height is done from the ground.
const arms_reach_meters = 2

// The most pressing comes first. `due` is the last year in which the repair is in good time.
pub table Urgency | label: Str  | due: Year {
  dangerous       | "Dangerous" | first_year
  urgent          | "Urgent"    | first_year + 1
  necessary       | "Necessary" | last_year
  desirable       | "Desirable" | last_year
}

// Each year of waiting adds `percent` of the estimate to the price of the repair.
pub table Worsening | percent: Int {
  stable            | 0
  slow              | 4
  steady            | 10
  rapid             | 25
}

pub table Part   | label: Str {
  west_tower     | "West tower"
  nave           | "Nave"
  south_porch    | "South porch"
  south_transept | "South transept"
  crossing_tower | "Crossing tower"
  spire          | "Spire"
  choir          | "Choir"
  lady_chapel    | "Lady chapel"
}

// Both are in meters, from the west end and from the ground.
pub type Along = Int where 0 <= it <= bay_count * bay_meters
pub type Height = Int where 0 <= it <= top_level * level_meters

// It's in pounds, at the first year's prices.
pub type Estimate = Int where 0 <= it <= 9_999_999

pub type Title = Text where 1 <= it.char_count() <= 80
pub type Remedy = Text where it.char_count() <= 200

pub data Defect {
  key number: Int,
  part: Part,
  title: Title,
  remedy: Remedy,
  from: Along,
  to: Along,
  height: Height,
  urgency: Urgency,
  worsening: Worsening,
  estimate: Estimate,
} where from < to

pub Defect is csv.Csv
pub Defect is Json

// A verdict is kept under its defect's number, so no two in a survey may share one.
pub spec fn are_numbered_apart(survey: [Defect]) -> Bool {
  survey.all_distinct(defect => defect.number)
}

pub fn Defect.is_dangerous(self) -> Bool { @urgency == :dangerous }

pub fn Defect.is_pressing(self) -> Bool { @urgency is :dangerous | :urgent }

pub fn Defect.reach(self) -> Reach {
  // The bays cover the whole defect, and none of them is to spare.
  claim result.first * bay_meters <= @from < (result.first + 1) * bay_meters
  claim result.last * bay_meters < @to <= (result.last + 1) * bay_meters

  // The same goes for the levels.
  claim if @height <= arms_reach_meters {
    result.level == 0
  } else {
    (result.level - 1) * level_meters < @height <= result.level * level_meters
  }

  Reach {
    first: @from / bay_meters,
    last: (@to - 1) / bay_meters,
    level: if @height <= arms_reach_meters { 0 } else { @height.ceil_div(level_meters) },
  }
}

// The price of the repair itself, without its scaffold. It's rounded down to a pound.
pub fn Defect.work_in(self, year: Year) -> Int {
  claim result == work_of(self, year)
  claim result >= @estimate
  claim if year == first_year { result == @estimate }

  @estimate + @estimate * @worsening.percent * (year - first_year) / 100
}

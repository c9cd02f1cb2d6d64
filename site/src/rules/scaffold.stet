// The wall is divided into bays, and the scaffold in each bay rises from the ground in levels.
// All prices are in whole pounds, for one year's hire.
import ./costs { hire_alone, hire_of, price_is_hire }

pub const bay_count = 24
pub const top_level = 16
pub const bay_meters = 5
pub const level_meters = 4

pub type Bay = Int where 0 <= it < bay_count

// The ground is level 0, and needs no scaffold.
pub type Level = Int where 0 <= it <= top_level

// The bays that a job has to work from, and the level that it has to get up to.
pub data Reach { first: Bay, last: Bay, level: Level } where first <= last

pub fn Reach.needs(self, bay: Int, level: Int) -> Bool {
  @first <= bay <= @last and 1 <= level <= @level
}

// How many of a job's bays come before this one.
pub spec fn bays_before(reach: Reach, bay: Int) -> Int {
  max(0, min(bay, reach.last + 1) - reach.first)
}

// The price of one level in one bay. Each is dearer than the last, since it's hoisted further.
pub fn level_price(level: Level) -> Int { 500 + 100 * level }

// The price of one bay, from the ground up to this level.
pub fn bay_price(height: Level) -> Int {
  // It pays for each level once, with all of those beneath the top one.
  claim result == levels_added_up(height)

  500 * height + 50 * height * (height + 1)
}

spec fn levels_added_up(height: Level) -> Int {
  if height == 0 { 0 } else { levels_added_up(height - 1) + level_price(height) }
}

// One year's scaffold. It has just a height for each bay, so no level can stand without those
// beneath it, and no bay can be there twice.
pub type Scaffold { pub readonly heights: List<Level> }
  claim @heights.size == bay_count

pub fn Scaffold.new() -> Scaffold {
  claim every height in result.heights { height == 0 }
  claim result.price() == 0

  Scaffold { heights: List<Level>.filled(bay_count, 0) }
}

pub fn Scaffold.for_jobs(reaches: [Reach]) -> Scaffold {
  claim result.serves_exactly(reaches)

  // Each of those levels is charged once.
  claim result.price() == hire_of(reaches) by { price_is_hire(result, reaches) }

  var scaffold = Scaffold()
  for reach in reaches { scaffold.extend(reach) }
  scaffold
}

// The levels that two or more of these jobs need, which would stand whichever one of them went.
pub fn Scaffold.shared_by(reaches: [Reach]) -> Scaffold {
  var standing = Scaffold()
  var heights = List<Level>.filled(bay_count, 0)
  for reach in reaches {
    for bay in reach.first..reach.last + 1 {
      heights[bay] = max(heights[bay], min(standing.heights[bay], reach.level))
    }

    standing.extend(reach)
  }

  Scaffold { heights }
}

// A level stands exactly where some job needs it.
pub spec fn Scaffold.serves_exactly(self, reaches: [Reach]) -> Bool {
  every bay: Bay {
    every level: Level {
      @has(bay, level) == reaches.any(reach => reach.needs(bay, level))
    }
  }
}

pub fn Scaffold.has(self, bay: Bay, level: Int) -> Bool { 1 <= level <= @heights[bay] }

pub fn Scaffold.price(self) -> Int { @heights.sum(bay_price) }

// Raises whichever bays are too low for this job.
pub fn Scaffold.extend(edit self, reach: Reach) {
  claim every bay: Bay {
    every level: Level {
      @has(bay, level) == (old @has(bay, level) or reach.needs(bay, level))
    }
  }

  // What a job is quoted for scaffold is exactly what it adds to the price.
  claim @price() == old @price() + old @extra_for(reach)

  spec before = @heights
  for bay in reach.first..reach.last + 1 {
    invariant @heights.sum(bay_price)
      == before.sum(bay_price)
        + before[reach.first..bay].sum(height => price_to_raise(height, reach.level))

    @heights[bay] = max(@heights[bay], reach.level)
  }
}

// The price of the levels that this job needs, and that aren't there yet.
pub fn Scaffold.extra_for(self, reach: Reach) -> Int {
  // Somebody else's scaffold never makes a job dearer.
  claim 0 <= result <= reach.price_alone()

  @heights[reach.first..reach.last + 1].sum(height => price_to_raise(height, reach.level))
}

pub fn price_to_raise(from: Level, to: Level) -> Int {
  if from < to { bay_price(to) - bay_price(from) } else { 0 }
}

// What the job's scaffold would cost if it shared with nobody.
pub fn Reach.price_alone(self) -> Int {
  claim result == hire_of([self]) by { hire_alone(self) }

  (@last - @first + 1) * bay_price(@level)
}

// The scaffold as a scaffolder would order it, in runs of neighboring bays of the same height.
pub fn Scaffold.runs(self) -> List<Reach> {
  // The order is for just the scaffold that stands, and its lines add up to that scaffold's price.
  claim @serves_exactly(result)
  claim result.sum(run => run.price_alone()) == @price()

  // No line is empty, no bay is in two, and no two could have been one.
  claim every run in result { run.level > 0 }
  claim every at in 1..result.size { comes_after(result[at - 1], result[at]) }

  var runs = List<Reach>()
  for bay in 0..bay_count {
    invariant every run in runs {
      run.level > 0
        and run.last < bay
        and every it in run.first..=run.last { @heights[it] == run.level }
    }

    invariant every it in 0..bay {
      @heights[it] == 0 or runs.any(run => run.first <= it <= run.last)
    }

    invariant if bay > 0 and @heights[bay - 1] > 0 {
      runs.size > 0 and runs[runs.size - 1].last == bay - 1
    }

    invariant runs.sum(run => run.price_alone()) == @heights[..bay].sum(bay_price)

    level = @heights[bay]
    if level == 0 { continue }
    if bay > 0 and @heights[bay - 1] == level {
      runs[runs.size - 1].last = bay
    } else {
      runs.push(Reach { first: bay, last: bay, level })
    }
  }

  runs
}

pub spec fn comes_after(earlier: Reach, later: Reach) -> Bool {
  earlier.last < later.first and (earlier.last + 1 < later.first or earlier.level != later.level)
}

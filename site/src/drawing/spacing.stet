// Keeps pins from covering each other, so that each can be picked.
import ../rules/scaffold { bay_count, top_level }
import ./units { bay_width, level_height, meter }

// A pin answers to the pointer for 13 units around, so at this distance its middle is its own.
const least_gap = 20

const wall_width = bay_count * bay_width
const wall_height = top_level * level_height

// Where to draw the pin for each point. One that's too near an earlier pin moves to a free spot
// nearby, and those are found last, so that it doesn't push out another in turn.
pub fn spread(points: [(Int, Int)]) -> List<(Int, Int)> {
  var covered = Set<Int>(), crowded = List<Int>()
  for at, point in points {
    if covered.has(key_of(point)) { crowded.push(at) } else { cover(edit covered, point) }
  }

  var spots: List<(Int, Int)> = points
  for at in crowded {
    spots[at] = free_spot_near(points[at], covered)
    cover(edit covered, spots[at])
  }

  spots
}

// Every pin is on a grid of half meters across and whole meters up.
fn cover(edit covered: Set<Int>, spot: (Int, Int)) {
  for across in -least_gap..=least_gap by meter / 2 {
    for down in -least_gap..=least_gap by meter {
      if across * across + down * down < least_gap * least_gap {
        covered.add(key_of((spot.0 + across, spot.1 + down)))
      }
    }
  }
}

fn key_of(spot: (Int, Int)) -> Int { spot.1 * 2 * wall_width + spot.0 }

// It looks around the edges of wider and wider squares.
fn free_spot_near(point: (Int, Int), covered: Set<Int>) -> (Int, Int) {
  for far in meter..=wall_width by meter {
    for along in -far..=far by meter {
      for (across, down) in [(far, along), (-far, along), (along, -far), (along, far)] {
        (x, y) = (point.0 + across, point.1 + down)
        if 0 <= x <= wall_width and -wall_height <= y <= 0 and not covered.has(key_of((x, y))) {
          return (x, y)
        }
      }
    }
  }

  panic("three hundred pins cover less than half of the drawing")
}

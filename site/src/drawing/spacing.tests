import test_tabs { css, open_tab }
import ../helpers { amend, click_once, pin, place_on_table }
import ../rules/examples { Sketch, sketched }
import ../survey
import ./pins { point_of }

fn expect_apart(points: List<(Int, Int)>) {
  spots = spread(points)
  for at, (x, y) in spots {
    expect 0 <= x <= 1200 and -640 <= y <= 0
    expect spots[..at].all(other => (other.0 - x).pow(2) + (other.1 - y).pow(2) >= 400)
  }
}

test "no pin covers another" (sketches: List<Sketch>) {
  expect_apart(sketched(sketches, 0).0.map(point_of))
}

test "there's room for three hundred at one spot, even in a corner" {
  expect_apart(List.filled(300, each((5, 0), (1195, -640), (650, -320))))
}

test "the surveyor's pins stay where they are, even beside a crowd" {
  points = survey.revised_by(survey.opening_plan).map(point_of)
  expect spread(points + List.filled(100, (650, -320)))[..200] == points
}

test "pins at the same spot can each be picked, and point to their place" with test_tabs {
  set_time_limit(120s)

  tab = open_tab("/")
  amend(tab, 112, "Height (m)", "32")
  amend(tab, 130, "Height (m)", "32")
  expect tab.count(css(".leader[d^='M650 -320 ']")) == 2

  // Only a browser with a layout can tell that a click has landed on the wrong pin.
  expect tab.bounding_box(pin(112)) != tab.bounding_box(pin(130))
  for number in [110, 112, 130] {
    click_once(tab, css(".pin[data-number='{number}'] .head"))
    expect place_on_table(tab).starts_with("No. {number} ")
    expect tab.attribute(css(".spotlight .ring"), "transform")
      == tab.attribute(pin(number), "transform")
  }
}

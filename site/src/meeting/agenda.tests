import test_tabs { css, open_tab }
import ../helpers { give_year }

with test_tabs

test "every row has its number, part and height, even if it's marked as cheap" {
  tab = open_tab("/")
  give_year(tab, 110, 2027)
  expect tab.texts(css(".agenda li:nth-child(5) :is(.title, small)"))
    == ["Torn bird netting", "No. 133 · Crossing tower, 35 m", "Cheap in 2027"]

  // These two have the same title, part and height.
  places = tab.texts(css(".agenda .where"))
  expect places.has("No. 37 · Nave, 27 m") and places.has("No. 63 · Nave, 27 m")
  expect Set.of(places).size == 168
}

test "nothing in a row is hidden or cut off on a phone" {
  set_time_limit(120s)

  tab = open_tab("/")
  tab.resize(320, 740)
  tab.press("1")
  expect tab.texts(css(".agenda .where")).size == 168
  expect not tab.overflows_horizontally(css(".agenda ol"))
  for row in [5, 6] {
    place = css(".agenda li:nth-child({row}) .where")
    mark = tab.bounding_box(css(".agenda li:nth-child({row}) .returned"))
    expect not tab.overflows_horizontally(place) and not tab.bounding_box(place).overlaps(mark)
  }
}

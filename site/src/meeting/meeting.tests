import test_tabs { BrowserTab, css, open_tab, wait }
import ../helpers { give_year, on_table, percent_wide, pick_pin, pin, text_of }

with test_tabs

// The levels that are drawn with this class in a bay, counting from 1.
fn levels_in(tab: BrowserTab, bay: Int, class: Str) -> List<Int> {
  all = List.filled_by(16, index => index + 1)
  all.filter(level => tab.count(css("{class}[data-cell='{bay}/{level}']")) == 1)
}

test "the drawing has the scaffold that stands, and dashes what the next repair lacks" {
  tab = open_tab("/")
  expect tab.count(css(".lift")) == 0 and text_of(tab, ".caption span") == "No scaffold"

  give_year(tab, 112, 2028)
  for bay in [13, 14] {
    expect levels_in(tab, bay, ".lift") == [1, 2, 3, 4, 5]
    expect levels_in(tab, bay, ".missing") == [6, 7, 8]
  }

  expect tab.count(css(".lift")) == 10 and tab.count(css("svg .missing")) == 6
  expect tab.attribute(css(".lift[data-cell='14/5']"), "transform") == "translate(650 160)"
  expect tab.attribute(css(".missing[data-cell='14/6']"), "x") == "652"
  expect tab.attribute(css(".missing[data-cell='14/6']"), "y") == "202"
  expect text_of(tab, ".caption > *") == "2028 | 2 bays of scaffold, £8,000"
  expect text_of(tab, ".pin[data-number='112'] text") == "28"
}

test "the drawing follows the year that's chosen, or the verdict that's pointed at" {
  tab = open_tab("/")
  give_year(tab, 112, 2028)
  tab.click(css("#year-2027"))
  expect tab.count(css(".lift")) == 0 and tab.count(css(".pin.other-year")) == 1

  tab.hover(css("#verdict-2028"))
  expect tab.count(css(".lift")) == 10
  tab.hover(css("h1"))
  expect tab.count(css(".lift")) == 0

  pick_pin(tab, 112)
  expect text_of(tab, ".caption strong") == "2028"
}

test "each year shows what it has spent and has left" {
  tab = open_tab("/")
  give_year(tab, 112, 2029)
  give_year(tab, 130, 2029)
  give_year(tab, 110, 2027)

  expect text_of(tab, ".years .spent")
    == "1 job, £27,600 | 0 jobs, £0 | 2 jobs, £91,250 | 0 jobs, £0 | 0 jobs, £0"
  expect text_of(tab, ".years .balance")
    == "£272,400 left | £170,000 left | £21,250 over | £70,000 left | £70,000 left"

  // A gauge is out of the budget, unless the year has spent more than that.
  expect percent_wide(tab, "#year-2027 .work") == 4 and percent_wide(tab, "#year-2027 .access") == 5
  expect percent_wide(tab, "#year-2029 .work") == 73
  expect tab.attribute(css("#year-2029 .skyline rect:nth-child(13)"), "height") == "11"
}

test "a pin can be picked before and after zooming" {
  tab = open_tab("/")
  pick_pin(tab, 112)
  expect on_table(tab) == "Rose window bowing inward"
  unzoomed = tab.bounding_box(css(".elevation")).width
  tab.click("Zoom in")
  wait(1s)
  expect tab.bounding_box(css(".elevation")).width > unzoomed
  pick_pin(tab, 110)
  expect on_table(tab) == "Gable cross rocking in the wind"
}

test "Enter picks a pin too" {
  tab = open_tab("/")
  tab.press_in(pin(112), "enter")
  expect on_table(tab) == "Rose window bowing inward"
}

test "a zoomed drawing moves to the next repair" {
  tab = open_tab("/")
  for _ in 0..2 { tab.click("Zoom in") }
  tab.click(css("#verdict-2027"))
  wait(1s)
  expect tab.bounding_box(pin(89)).overlaps(tab.bounding_box(css(".sheet")))
  expect not tab.bounding_box(pin(200)).overlaps(tab.bounding_box(css(".sheet")))
}

test "all five years are in sight on a small laptop" {
  tab = open_tab("/")
  tab.resize(1024, 700)
  expect not tab.overflows_horizontally(css(".years"))
}

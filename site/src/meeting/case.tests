import test_tabs { css, open_tab }
import ../helpers { give_year, on_table, percent_wide, pick_pin, suggested, text_of }

with test_tabs

test "the first repair is a danger, priced for each year" {
  tab = open_tab("/")
  expect on_table(tab) == "Gable cross rocking in the wind"
  expect tab.texts(css(".facts dd")) == ["32 m", "+25% a year", "Bays 13–14, 8 levels"]

  // Eight levels cost £7,600 a bay, and the work rises by £3,100 a year.
  expect tab.texts(css(".verdict .total"))
    == ["£27,600", "£30,700", "£33,800", "£36,900", "£40,000"]
  expect tab.texts(css("#verdict-2028 .split-up")) == ["£15,500 work + £15,200 scaffold"]
  expect tab.texts(css(".verdict .caution")) == ["Late", "Late", "Late", "Late"]
  expect suggested(tab) == "2027 | £27,600"
}

test "a verdict brings up the next repair, and outlasts a reload" {
  tab = open_tab("/")
  tab.click(css("#verdict-2027"))
  expect on_table(tab) == "Stone falling from the arch"
  tab.reload()
  expect on_table(tab) == "Stone falling from the arch"
}

test "a double click gives one verdict" {
  tab = open_tab("/")
  tab.double_click(css("#verdict-2027"))
  expect on_table(tab) == "Stone falling from the arch"
}

test "a price falls in the year whose scaffold an earlier verdict paid for" {
  tab = open_tab("/")
  give_year(tab, 112, 2028)

  // Five of the cross's eight levels now stand in 2028.
  expect text_of(tab, ".verdict .total") == "£27,600 | £22,700 | £33,800 | £36,900 | £40,000"
  expect text_of(tab, ".verdict .shared") == "£7,200 scaffold"

  give_year(tab, 110, 2027)
  pick_pin(tab, 112)
  expect text_of(tab, "#verdict-2027 .split-up") == "£34,000 work + free scaffold"
  expect text_of(tab, "#verdict-2028 .split-up") == "£37,400 work + £8,000 scaffold"
}

test "a year that can't pay for a repair says by how much" {
  tab = open_tab("/")
  give_year(tab, 112, 2029)
  pick_pin(tab, 130)

  // 2029 has £70,000 less £48,800. This needs £26,250 and £16,200.
  expect text_of(tab, "#verdict-2029 .caution") == "£21,250 over"
  expect tab.count(css("#verdict-2028 .caution")) == 0
}

test "the bars are drawn to the scale of the dearest year" {
  tab = open_tab("/")
  expect percent_wide(tab, "#verdict-2027 .work") == 31
  expect percent_wide(tab, "#verdict-2031 .work") == 62
  expect percent_wide(tab, "#verdict-2031 .access") == 38
}

test "each suggestion comes with its reason" {
  tab = open_tab("/")
  expect text_of(tab, ".advice") == "It could hurt someone, so do it this year, whatever it costs."

  pick_pin(tab, 111)
  expect suggested(tab) == "Defer"
  expect text_of(tab, ".advice").starts_with("It isn't worth its own scaffold.")

  // The bell frame brings the coping's scaffold to 2029. With the rose, that year is overspent.
  give_year(tab, 130, 2029)
  pick_pin(tab, 111)
  expect text_of(tab, ".advice")
    == "2029 is the cheapest year that's in time and has money to spare."
  give_year(tab, 112, 2029)
  pick_pin(tab, 111)
  expect text_of(tab, ".advice")
    .starts_with("It's worth doing in 2029, but that year hasn't enough")
}

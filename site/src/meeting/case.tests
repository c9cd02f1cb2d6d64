import test_tabs { BrowserTab, css, open_tab }

with test_tabs

fn title(tab: BrowserTab) -> Text { tab.texts(css(".case h2")).join("") }

test "the first repair is a danger, priced for each year" {
  tab = open_tab("/")
  expect title(tab) == "Gable cross rocking in the wind"
  expect tab.texts(css(".facts dd")) == ["32 m", "+25% a year", "Bays 13–14, 8 levels"]

  // Eight levels cost £7,600 a bay, and the work rises by £3,100 a year.
  expect tab.texts(css(".verdict .total"))
    == ["£27,600", "£30,700", "£33,800", "£36,900", "£40,000"]
  expect tab.texts(css("#verdict-2028 .split-up")) == ["£15,500 work + £15,200 scaffold"]
  expect tab.texts(css(".verdict .caution")) == ["Late", "Late", "Late", "Late"]
  expect tab.texts(css(".suggested .when")) == ["2027"]
}

test "a verdict brings up the next repair, and outlasts a reload" {
  tab = open_tab("/")
  tab.click(css("#verdict-2027"))
  expect title(tab) == "Stone falling from the arch"
  tab.reload()
  expect title(tab) == "Stone falling from the arch"
}

test "a double click gives one verdict" {
  tab = open_tab("/")
  tab.double_click(css("#verdict-2027"))
  expect title(tab) == "Stone falling from the arch"
}

import test_tabs { css, open_tab }
import ./helpers { pick_pin, spent_in, text_of }

with test_tabs

test "the example in README.md runs as shown" {
  tab = open_tab("/")
  tab.click(css("#verdict-2027"))
  expect text_of(tab, ".minute")
    == "No. 110 goes in 2027, and adds £27,600. Its scaffold brings back 2 deferred repairs."

  pick_pin(tab, 112)
  expect tab.texts(css(".verdict .total"))[..2] == ["£34,000", "£45,400"]
  tab.click(css("#verdict-2027"))
  expect spent_in(tab, 2027) == "2 jobs, £61,600"

  tab.click("Follow all suggestions")
  expect tab.texts(css(".finished p"))[0]
    == "The program has 48 repairs for £678,884, and leaves 152 deferred. Sharing scaffold saves £355,300."

  tab.click("See the program")
  expect text_of(tab, "#sheet-2027 :is(.balance, .sum strong)") == "£150 left | £299,850"
}

test "each defect is pinned at its place and height, in the shape of its urgency" {
  tab = open_tab("/")
  expect tab.count(css(".pin")) == 200
  expect tab.count(css(".pin .dangerous")) == 5

  // The gable cross is from 62 m to 68 m along the wall, and 32 m up.
  expect tab.attribute(css(".pin[data-number='110']"), "transform") == "translate(650 -320)"
  expect tab.attribute(css(".pin[data-number='110'] .streak"), "d") == "M-3 0 L0 27 L3 0 Z"
}

test "the scales agree with where the pins are" {
  tab = open_tab("/")
  expect tab.texts(css(".scales text[y='-316']")) == ["32 m"]
  expect tab.texts(css(".scales text[x='625']")) == ["13"]
}

test "every screen fits a phone" {
  set_time_limit(120s)

  tab = open_tab("/")
  tab.resize(360, 740)
  tab.press("1")
  for screen in ["Register", "Program", "Decide"] {
    tab.click(screen)
    expect not tab.overflows_horizontally(css("html"))
  }
}

test "clicking and typing at random breaks nothing" {
  set_time_limit(120s)

  open_tab("/").run_random_steps(60)
}

test "the help gives the rules for changing the survey" {
  tab = open_tab("/")
  tab.click("How it works")
  expect tab.has_text(css(".help"), "add defects up to No. 300")
  expect tab.is_visible("Changing the survey") and tab.is_visible("After an amendment")
}

test "the help mentions the list for a year that's over its budget" {
  tab = open_tab("/")
  tab.click("How it works")
  expect tab.has_text(css(".help"), "“Suggested for deferral”")
}

test "the help says which urgent repairs a raise brings back" {
  tab = open_tab("/")
  tab.click("How it works")
  rule = "each deferred urgent repair whose suggestion it moves from another year to the raised one"
  expect tab.has_text(css(".help"), rule)
}

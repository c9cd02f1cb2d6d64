// How the page's suggestions keep money back for pressing repairs. rules/reserve.tests tries the
// rule by itself.
import test_tabs { BrowserTab, css, open_tab }
import ./helpers {
  add_drain, give_year, pick_pin, pin, put_off, set_budget, suggested, suggested_for, text_of,
}

with test_tabs

test "an urgent repair that can't be in time may use the later money that's kept for it" {
  tab = open_tab("/")
  set_budget(tab, 2027, "140,000")
  set_budget(tab, 2028, "0")
  expect suggested_for(tab, 112) == "2029 | £48,800"
}

test "no money is kept for an urgent repair that's deferred" {
  tab = open_tab("/")
  set_budget(tab, 2028, "100,000")
  tab.click("Decide")
  put_off(tab, 112)
  pick_pin(tab, 30)
  expect suggested(tab) == "2027 | £2,200"
}

// The five dangers head the queue, and cost £139,700.
fn open_with_drain_and_dangers_planned(estimate: Str) -> BrowserTab {
  tab = open_tab("/")
  add_drain(tab, estimate)
  pick_pin(tab, 110)
  for _ in 0..5 { tab.press("1") }
  expect text_of(tab, "#year-2027 .balance") == "£160,300 left"
  tab
}

test "an urgent repair that no year can pay for stays in the queue, and holds nothing back" {
  set_time_limit(120s)

  tab = open_with_drain_and_dangers_planned("£320,000")
  expect suggested_for(tab, 22) == "2027 | £1,400"
  expect tab.name_of(pin(201)).ends_with("Awaiting a verdict.")

  // These are also the figures with no drain.
  tab.click("Follow all suggestions")
  expect tab.name_of(pin(201)).ends_with("Deferred.")
  expect tab.texts(css(".finished p"))[0]
    == "The program has 52 repairs for £679,219, and leaves 149 deferred. Sharing scaffold saves £365,400."
}

test "an urgent repair has money kept for it again as soon as a year can pay, to the pound" {
  set_time_limit(120s)

  tab = open_with_drain_and_dangers_planned("£320,000")
  set_budget(tab, 2027, "459,699")
  expect suggested_for(tab, 201) == "Defer" and suggested_for(tab, 22) == "2027 | £1,400"

  set_budget(tab, 2027, "459,700")
  expect suggested_for(tab, 201) == "2027 | £320,000" and suggested_for(tab, 22) == "Defer"
}

test "no money is kept for an urgent repair that 2027 could pay for, but not beside the dangers" {
  tab = open_tab("/")
  add_drain(tab, "£250,000")
  expect suggested_for(tab, 30) == "2027 | £2,200"
}

// README.md gives this as a limit.
test "an urgent repair that only 2029 can pay for holds lesser ones out of 2027 until it's decided" {
  set_time_limit(120s)

  tab = open_with_drain_and_dangers_planned("£200,000")
  set_budget(tab, 2029, "£270,000")
  expect suggested_for(tab, 201) == "2029 | £200,000" and suggested_for(tab, 22) == "Defer"

  give_year(tab, 201, 2029)
  expect suggested_for(tab, 22) == "2027 | £1,400"
}

test "no money is kept for a danger that's struck out" {
  tab = open_tab("/")

  // The five dangers cost £139,700, and the rose window £42,000.
  set_budget(tab, 2027, "160000")
  for year in 2028..=2031 { set_budget(tab, year, "0") }
  expect suggested_for(tab, 112) == "Defer"

  pick_pin(tab, 110)
  tab.click("Strike out")
  tab.click("Strike it out")
  pick_pin(tab, 112)
  expect suggested(tab) == "2027 | £42,000"
}

import test_tabs { css, open_tab, wait }
import ./helpers { give_year, on_table, text_of }

with test_tabs

test "a defect can be looked up, decided, and found again with its verdict" {
  tab = open_tab("/")
  tab.click("Register")
  tab.type(css("input[type=search]"), "rose window")
  wait(1s)
  expect text_of(tab, "tbody td")
    == "112 | Rose window bowing inward | South transept | 19 m | Urgent | +10% a year | £34,000 | £8,000 | Awaiting a verdict"

  tab.click("Rose window bowing inward")
  expect on_table(tab) == "Rose window bowing inward" and tab.is_focused(css("#case"))
  tab.click(css("#verdict-2028"))
  tab.click("Register")
  expect text_of(tab, "tbody td:last-child") == "Planned for 2028"
}

test "sorting by urgency puts the dangers first" {
  tab = open_tab("/")
  tab.click("Register")
  tab.click(css("th button", text: "Urgency"))
  expect tab.texts(css("tbody .urgency"))[4..6] == ["Dangerous", "Urgent"]
}

test "a repair that has left the queue can be reached and changed with the keyboard alone" {
  tab = open_tab("/")
  tab.press("1")
  tab.press_in("Decide", "right")
  tab.type(css("input[type=search]"), "gable cross")
  wait(1s)
  tab.press_in("Gable cross rocking in the wind", "enter")

  // Tab goes through the years, and draws each one's scaffold as pointing at it would.
  for _ in 0..2 { tab.press("tab") }
  expect text_of(tab, ".caption > *") == "2028 | No scaffold"
  for _ in 0..5 { tab.press("tab") }
  tab.press("enter")
  expect text_of(tab, ".minute") == "No. 110 is back in the queue."
}

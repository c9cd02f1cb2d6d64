import test_tabs { css, open_tab }
import ./helpers { on_table, pick_pin, text_of }

with test_tabs

test "the queue can be worked from the keyboard" {
  tab = open_tab("/")
  for _ in 0..5 { tab.press("s") }
  expect text_of(tab, "#year-2027 .spent") == "5 jobs, £139,700"

  // This one has come back. It needs ten levels of one bay, at £10,500, and its work is £1,400.
  pick_pin(tab, 22)
  tab.press("2")
  expect text_of(tab, "#year-2028 .spent") == "1 job, £12,040"
  tab.press("ctrl+z")
  tab.press("d")
  expect text_of(tab, ".minute") == "No. 22 is deferred."
  expect text_of(tab, "#year-2028 .spent") == "0 jobs, £0"
}

test "each of the keys 1 to 5 gives its own year, and Redo has a key" {
  tab = open_tab("/")
  for key in 1..=5 {
    pick_pin(tab, 112)
    tab.press("{key}")
    expect text_of(tab, ".minute").starts_with("No. 112 goes in {2026 + key},")
  }

  tab.press("ctrl+z")
  expect text_of(tab, "#year-2031 .spent") == "0 jobs, £0"
  tab.press("ctrl+shift+z")
  expect text_of(tab, "#year-2031 .spent") == "1 job, £55,600"
}

test "a key puts off a danger only after the warning, and gives no verdict behind a question" {
  tab = open_tab("/")
  for key in ["d", "5"] {
    tab.press(key)
    expect tab.is_visible("Leave a dangerous defect?")
    tab.press("1")
    tab.click("Cancel")
    expect tab.is_disabled("Undo")
  }

  tab.press("1")
  tab.click("Start over")
  tab.press("1")
  tab.press("ctrl+z")
  tab.click("Cancel")
  expect text_of(tab, "#year-2027 .spent") == "1 job, £27,600"
}

test "a key that's held down gives one verdict" {
  tab = open_tab("/")
  tab.key_down("1")
  tab.key_repeat("1")
  tab.key_up("1")
  expect on_table(tab) == "Stone falling from the arch"

  tab.focus(css("#verdict-2027"))
  tab.key_down("enter")
  tab.key_repeat("enter")
  tab.key_up("enter")
  expect on_table(tab) == "Pinnacle split by its iron rod"
}

test "keys give no verdict while the repair is out of sight" {
  tab = open_tab("/")
  tab.press("?")
  expect tab.has_text(css("dialog"), "The first level of a bay costs £600")
  expect tab.has_text(css("dialog"), "Raising a budget brings back each deferred repair")
  tab.press("1")
  tab.click("Close")
  tab.click("Program")
  tab.press("1")
  expect tab.is_disabled("Undo")
}

import test_tabs { css, open_tab }
import ../helpers { amend, on_table, pick_pin, pin, search, spent_in, text_of, to_decide }

with test_tabs

test "a danger is struck out only after a yes, and is restored to await a verdict" {
  tab = open_tab("/")
  tab.press("1")
  pick_pin(tab, 110)
  tab.click("Strike out")
  tab.click("Cancel")
  expect spent_in(tab, 2027) == "1 job, £27,600"

  tab.click("Strike out")
  tab.click("Strike it out")
  expect text_of(tab, ".minute") == "No. 110 is struck out. It can be restored from the register."
  expect spent_in(tab, 2027) == "0 jobs, £0" and to_decide(tab) == "166 to decide"
  expect [111, 133].all(number => tab.name_of(pin(number)).ends_with("Deferred."))
  expect tab.count(pin(110)) == 0 and on_table(tab) == "Stone falling from the arch"

  tab.click("Program")
  expect text_of(tab, ".totals div:first-child dd") == "0 of 199"
    and tab.is_disabled("Download CSV")
  expect text_of(tab, ".risks h3") == "14 pressing repairs aren't planned in time"

  tab.click("Register")
  search(tab, "struck")
  expect text_of(tab, "tbody td:is(:first-child, :last-child)") == "110 | Struck out Restore"
  tab.click("Restore No. 110")
  expect text_of(tab, ".minute") == "No. 110 is restored, and awaits a verdict."
  expect to_decide(tab) == "167 to decide" and spent_in(tab, 2027) == "0 jobs, £0"
  expect text_of(tab, ".agenda li:first-child .title") == "Gable cross rocking in the wind"
}

test "striking out a lesser defect doesn't ask, and one Undo puts it back on the table" {
  tab = open_tab("/")
  pick_pin(tab, 112)
  tab.click("Strike out")
  expect tab.count(pin(112)) == 0 and to_decide(tab) == "166 to decide"

  tab.click("Undo")
  expect on_table(tab) == "Rose window bowing inward" and tab.is_disabled("Undo")
  tab.click("Redo")
  expect on_table(tab) == "Gable cross rocking in the wind"
  tab.reload()
  expect tab.count(pin(112)) == 0
}

test "a double click or a held key strikes out one defect" {
  tab = open_tab("/")
  for _ in 0..5 { tab.press("1") }
  tab.double_click("Strike out")
  expect tab.count(css(".pin")) == 199

  tab.key_down("enter")
  tab.key_repeat("enter")
  tab.key_up("enter")
  expect tab.count(css(".pin")) == 198
}

test "a defect that another tab strikes out leaves the table, and a late yes gives it no verdict" {
  first = open_tab("/")
  second = open_tab("/")
  pick_pin(first, 110)
  first.click(css("#verdict-2028"))
  second.click("Strike out")
  second.click("Strike it out")
  first.click("Leave it until 2028")
  expect on_table(first) == "Stone falling from the arch" and first.is_disabled("Undo")

  first.click("Register")
  search(first, "struck")
  first.click("Restore No. 110")
  expect second.name_of(pin(110)).ends_with("Awaiting a verdict.")
}

test "on a phone, what came of a change is brought into sight" {
  set_time_limit(120s)

  tab = open_tab("/")
  tab.resize(390, 700)
  amend(tab, 112, "Height (m)", "20")
  expect tab.bounding_box(css(".minute")).y > -1.0
  tab.click("Strike out")
  expect tab.bounding_box(css(".minute")).y > -1.0 and tab.count(pin(112)) == 0
}

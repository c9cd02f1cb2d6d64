// What the page does when a budget is raised. rules/budgeting.tests tries the rule by itself.
import test_tabs { BrowserTab, css, open_tab }
import ./helpers {
  add_drain, amend, estimate_field, give_year, pick_pin, pin, place_on_table, put_off, set_budget,
  suggested, text_of, to_decide,
}

with test_tabs

fn notices(tab: BrowserTab) -> Text { text_of(tab, ".notice p") }

fn pick_from_queue(tab: BrowserTab, row: Int) {
  tab.click(css(".agenda li:nth-child({row}) button"))
}

test "a small raise brings back two repairs as one step, and lowering it again leaves them" {
  set_time_limit(120s)

  tab = open_tab("/")
  tab.click("Follow all suggestions")
  set_budget(tab, 2027, "301,000")
  tab.click("Decide")
  expect text_of(tab, ".minute")
    == "The budget for 2027 is now £301,000. 2 deferred repairs came back."
  expect to_decide(tab) == "2 to decide" and tab.count(css(".returned, .pin .halo")) == 0
  pick_from_queue(tab, 1)
  expect place_on_table(tab) == "No. 154 · Choir" and suggested(tab) == "2027 | £900"
  pick_from_queue(tab, 2)
  expect place_on_table(tab) == "No. 87 · Nave" and suggested(tab) == "2027 | £650"
  expect [154, 87].all(number => tab.name_of(pin(number)).ends_with("Awaiting a verdict."))

  tab.click("Undo")
  expect tab.is_visible("Every defect has a verdict")
  tab.click("Program")
  expect tab.value("Budget for 2027") == "300,000"

  tab.click("Redo")
  set_budget(tab, 2027, "300,000")
  tab.click("Decide")
  expect text_of(tab, ".minute") == "The budget for 2027 is now £300,000."
  expect to_decide(tab) == "2 to decide"
}

test "a grant brings back 88 repairs, which outlast a reload and can then be planned" {
  set_time_limit(120s)

  tab = open_tab("/")
  tab.click("Follow all suggestions")
  set_budget(tab, 2027, "£500,000")
  expect notices(tab) == "88 deferred repairs came back."
  expect tab.texts(css(".totals dd"))[..2] == ["52 of 200", "£679,219"]

  tab.reload()
  expect to_decide(tab) == "88 to decide" and place_on_table(tab).starts_with("No. 78 ")
  tab.click("Follow all suggestions")
  tab.click("Program")
  expect text_of(tab, "#sheet-2027 .sum strong") == "£499,950"
  expect tab.texts(css(".totals dd"))[..2] == ["85 of 200", "£879,169"]
}

test "the first money brings back all that it could pay for, with the urgent repairs first" {
  set_time_limit(120s)

  tab = open_tab("/")
  for year in 2027..=2031 { set_budget(tab, year, "0") }
  tab.click("Decide")
  tab.click("Follow all suggestions")
  set_budget(tab, 2028, "20,000")
  expect tab.texts(css(".totals dd"))[..2] == ["5 of 200", "£139,700"]

  tab.click("Decide")
  expect to_decide(tab) == "60 to decide" and tab.name_of(pin(112)).ends_with("Deferred.")
  for at, number in [5, 171, 200] {
    pick_from_queue(tab, at + 1)
    expect place_on_table(tab).starts_with("No. {number} ")
  }

  tab.click("Follow all suggestions")
  tab.click("Program")
  expect text_of(tab, "#sheet-2028 td:first-child") == "5 | 7"
  expect text_of(tab, "#sheet-2028 .sum strong") == "£19,454"
}

test "a raise doesn't overrule a committee that deferred against the suggestion" {
  set_time_limit(120s)

  tab = open_tab("/")
  put_off(tab, 89)
  tab.click("Defer it anyway")
  put_off(tab, 112)
  set_budget(tab, 2028, "400,000")
  expect text_of(tab, "#sheet-2028 .notice > *") == "No deferred repair came back."
  tab.click("Decide")
  expect text_of(tab, ".minute")
    == "The budget for 2028 is now £400,000. No deferred repair came back."
  expect to_decide(tab) == "165 to decide"
}

test "putting a budget back brings back the urgent repairs that went for lack of it" {
  set_time_limit(120s)

  tab = open_tab("/")
  for number in [130, 112, 133] { give_year(tab, number, 2028) }
  set_budget(tab, 2028, "30,000")
  tab.click("Defer these")
  set_budget(tab, 2028, "170,000")
  expect notices(tab) == "2 deferred repairs came back."
  tab.click("Decide")
  expect to_decide(tab) == "167 to decide"
  expect [130, 112].all(number => tab.name_of(pin(number)).ends_with("Awaiting a verdict."))

  tab.click("Undo")
  expect to_decide(tab) == "165 to decide"
  tab.click("Program")
  expect tab.value("Budget for 2028") == "30,000"

  // Both are still suggested 2027.
  set_budget(tab, 2028, "31,000")
  expect notices(tab) == "No deferred repair came back."
  tab.click("Decide")
  for number in [130, 112] {
    pick_pin(tab, number)
    expect place_on_table(tab).starts_with("No. {number} ") and suggested(tab).starts_with("2027 |")
  }
}

test "a raise brings back an urgent repair that it lets be in time" {
  set_time_limit(120s)

  tab = open_tab("/")
  set_budget(tab, 2027, "140,000")
  set_budget(tab, 2028, "0")
  tab.click("Decide")
  pick_pin(tab, 112)
  expect place_on_table(tab) == "No. 112 · South transept" and suggested(tab) == "2029 | £48,800"

  tab.press("d")
  set_budget(tab, 2028, "400,000")
  expect notices(tab) == "1 deferred repair came back."
  tab.click("Decide it")
  expect place_on_table(tab) == "No. 112 · South transept" and suggested(tab) == "2028 | £45,400"
}

test "a raise brings back a defect that was added, once it covers it to the pound" {
  tab = open_tab("/")
  add_drain(tab, "£320,000")
  put_off(tab, 201)
  set_budget(tab, 2029, "£319,999")
  expect notices(tab) == "No deferred repair came back."

  set_budget(tab, 2029, "£320,000")
  expect notices(tab) == "1 deferred repair came back."
  tab.click("Decide it")
  expect place_on_table(tab) == "No. 201 · Nave" and suggested(tab) == "2029 | £320,000"
}

test "a raise judges an amended repair by its new estimate" {
  tab = open_tab("/")
  amend(tab, 112, estimate_field, "£400,000")
  put_off(tab, 112)
  set_budget(tab, 2028, "£447,999")
  expect notices(tab) == "No deferred repair came back."

  set_budget(tab, 2028, "£448,000")
  expect notices(tab) == "1 deferred repair came back."
  tab.click("Decide it")
  expect place_on_table(tab) == "No. 112 · South transept" and suggested(tab) == "2028 | £448,000"
}

test "a saved plan loads as it was, though its budget was raised before that brought anything back" {
  set_time_limit(120s)

  tab = open_tab("/")
  tab.click("Follow all suggestions")
  raised = (tab.stored(:local, "plan") else panic("nothing was saved")).replace("300000", "500000")
  tab.store(:local, "plan", raised)
  tab.reload()
  expect tab.is_visible("Every defect has a verdict")

  // Repeating the budget changes nothing either.
  set_budget(tab, 2027, "500,000")
  expect tab.stored(:local, "plan") == raised and tab.is_disabled("Undo")
}

test "a raise is reported by its field, with a way to the first repair that came back" {
  set_time_limit(120s)

  // Another repair is left on the table.
  tab = open_tab("/")
  tab.click("Follow all suggestions")
  put_off(tab, 112)
  tab.click("Undo")
  set_budget(tab, 2027, "301,000")
  tab.press("tab")
  expect text_of(tab, "#sheet-2027 .notice > *") == "2 deferred repairs came back. | Decide them"
  expect notices(tab) == "2 deferred repairs came back."

  tab.click("Decide them")
  expect place_on_table(tab) == "No. 154 · Choir" and suggested(tab) == "2027 | £900"
  expect tab.is_focused(css("#case"))
  tab.press("s")
  expect place_on_table(tab).starts_with("No. 87 ")
}

test "a raise is reported only until the plan changes again" {
  set_time_limit(120s)

  next = each("undo", "lower", "verdict", "another tab")
  tab = open_tab("/")
  set_budget(tab, 2029, "80,000")
  expect notices(tab) == "No deferred repair came back."
  match next {
    "undo" => tab.click("Undo")
    "lower" => set_budget(tab, 2029, "75,000")
    "verdict" => {
      tab.click("Decide")
      tab.press("1")
      tab.click("Program")
    }
    else => open_tab("/").press("1")
  }

  expect notices(tab) == ""
}

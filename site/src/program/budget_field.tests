import test_tabs { BrowserTab, css, open_tab, role }
import ../helpers {
  give_year, pick_pin, pin, place_on_table, put_off, set_budget, suggested, text_of, to_decide,
}

test read_budget {
  "£500,000"             => 500_000
  " £ 500000 "           => 500_000
  "0"                    => 0
  "£999,999,999"         => 999_999_999
  "£1,000,000,000"       => none
  "99999999999999999999" => none
  "£-5"                  => none
  "£"                    => none
  "££5"                  => none
  "5£"                   => none
  "£12.50"               => none
  "500,00"               => none
  ",500"                 => none
}

test "every budget reads back, with or without its £ and its commas" (budget: Budget) {
  for typed in ["{budget}", "£{budget}", budget.with_commas(), "£{budget.with_commas()}"] {
    expect read_budget(typed) == budget
  }
}

test "a budget is shown with commas, however it was typed" with test_tabs {
  tab = open_tab("/")
  for typed in ["£1234567", "1234567", "£1,234,567"] {
    set_budget(tab, 2031, typed)
    expect tab.value("Budget for 2031") == "1,234,567"
    expect text_of(tab, "#sheet-2031 .balance") == "£1,234,567 left"
  }
}

test "a refusal says what's wanted, and the mistake stays only until the field is left"
    with test_tabs {
  mistake = each("lots", "", "-5", "£12.50", "1000000000")
  refusal: List<Text> = ["A budget has to be whole pounds from £0 to £999,999,999."]
  tab = open_tab("/")
  set_budget(tab, 2028, mistake)
  expect tab.texts(css("#sheet-2028 [role=alert]")) == refusal
  expect tab.value("Budget for 2028") == mistake

  tab.press("tab")
  expect tab.texts(role(:alert)) == refusal
  expect tab.value("Budget for 2028") == "170,000" and tab.is_disabled("Undo")

  set_budget(tab, 2028, "170000")
  expect tab.count(role(:alert)) == 0
}

test "a refused budget doesn't hide one that another tab sets" with test_tabs {
  first = open_tab("/")
  second = open_tab("/")
  set_budget(first, 2028, "lots")
  set_budget(second, 2028, "5000")
  expect first.value("Budget for 2028") == "5,000" and first.count(role(:alert)) == 0
}

fn notices(tab: BrowserTab) -> Text { text_of(tab, ".notice p") }

fn pick_from_queue(tab: BrowserTab, row: Int) {
  tab.click(css(".agenda li:nth-child({row}) button"))
}

test "a small raise brings back two repairs as one step, and lowering it again leaves them"
    with test_tabs {
  set_time_limit(120s)

  tab = open_tab("/")
  tab.click("Follow all suggestions")
  set_budget(tab, 2027, "301,000")
  tab.click("Decide")
  expect text_of(tab, ".minute")
    == "The budget for 2027 is now £301,000. 2 deferred repairs came back."
  expect to_decide(tab) == "2 to decide" and tab.count(css(".returned, .pin .halo")) == 0
  pick_from_queue(tab, 1)
  expect place_on_table(tab) == "No. 154 · Choir" and suggested(tab) == "2027 | £900"
  pick_from_queue(tab, 2)
  expect place_on_table(tab) == "No. 87 · Nave" and suggested(tab) == "2027 | £650"
  expect [154, 87].all(number => tab.name_of(pin(number)).ends_with("Awaiting a verdict."))

  tab.click("Undo")
  expect tab.is_visible("Every defect has a verdict")
  tab.click("Program")
  expect tab.value("Budget for 2027") == "300,000"

  tab.click("Redo")
  set_budget(tab, 2027, "300,000")
  tab.click("Decide")
  expect text_of(tab, ".minute") == "The budget for 2027 is now £300,000."
  expect to_decide(tab) == "2 to decide"
}

test "a grant brings back 88 repairs, which outlast a reload and can then be planned"
    with test_tabs {
  set_time_limit(120s)

  tab = open_tab("/")
  tab.click("Follow all suggestions")
  set_budget(tab, 2027, "£500,000")
  expect notices(tab) == "88 deferred repairs came back."
  expect tab.texts(css(".totals dd"))[..2] == ["52 of 200", "£679,219"]

  tab.reload()
  expect to_decide(tab) == "88 to decide" and place_on_table(tab).starts_with("No. 78 ")
  tab.click("Follow all suggestions")
  tab.click("Program")
  expect text_of(tab, "#sheet-2027 .sum strong") == "£499,950"
  expect tab.texts(css(".totals dd"))[..2] == ["85 of 200", "£879,169"]
}

test "the first money brings back all that it could pay for, with the urgent repairs first"
    with test_tabs {
  set_time_limit(120s)

  tab = open_tab("/")
  for year in 2027..=2031 { set_budget(tab, year, "0") }
  tab.click("Decide")
  tab.click("Follow all suggestions")
  set_budget(tab, 2028, "20,000")
  expect tab.texts(css(".totals dd"))[..2] == ["5 of 200", "£139,700"]

  tab.click("Decide")
  expect to_decide(tab) == "60 to decide" and tab.name_of(pin(112)).ends_with("Deferred.")
  for at, number in [5, 171, 200] {
    pick_from_queue(tab, at + 1)
    expect place_on_table(tab).starts_with("No. {number} ")
  }

  tab.click("Follow all suggestions")
  tab.click("Program")
  expect text_of(tab, "#sheet-2028 td:first-child") == "5 | 7"
  expect text_of(tab, "#sheet-2028 .sum strong") == "£19,454"
}

test "a raise doesn't overrule a committee that deferred against the suggestion" with test_tabs {
  set_time_limit(120s)

  tab = open_tab("/")
  put_off(tab, 89)
  tab.click("Defer it anyway")
  put_off(tab, 112)
  set_budget(tab, 2028, "400,000")
  expect text_of(tab, "#sheet-2028 .notice > *") == "No deferred repair came back."
  tab.click("Decide")
  expect text_of(tab, ".minute")
    == "The budget for 2028 is now £400,000. No deferred repair came back."
  expect to_decide(tab) == "165 to decide"
}

test "putting a budget back brings back the urgent repairs that went for lack of it"
    with test_tabs {
  set_time_limit(120s)

  tab = open_tab("/")
  for number in [130, 112, 133] { give_year(tab, number, 2028) }
  set_budget(tab, 2028, "30,000")
  tab.click("Defer these")
  set_budget(tab, 2028, "170,000")
  expect notices(tab) == "2 deferred repairs came back."
  tab.click("Decide")
  expect to_decide(tab) == "167 to decide"
  expect [130, 112].all(number => tab.name_of(pin(number)).ends_with("Awaiting a verdict."))

  tab.click("Undo")
  expect to_decide(tab) == "165 to decide"
  tab.click("Program")
  expect tab.value("Budget for 2028") == "30,000"

  // Both are still suggested 2027.
  set_budget(tab, 2028, "31,000")
  expect notices(tab) == "No deferred repair came back."
  tab.click("Decide")
  for number in [130, 112] {
    pick_pin(tab, number)
    expect place_on_table(tab).starts_with("No. {number} ") and suggested(tab).starts_with("2027 |")
  }
}

test "a raise brings back an urgent repair that it lets be in time" with test_tabs {
  set_time_limit(120s)

  tab = open_tab("/")
  set_budget(tab, 2027, "140,000")
  set_budget(tab, 2028, "0")
  tab.click("Decide")
  pick_pin(tab, 112)
  expect place_on_table(tab) == "No. 112 · South transept" and suggested(tab) == "2029 | £48,800"

  tab.press("d")
  set_budget(tab, 2028, "400,000")
  expect notices(tab) == "1 deferred repair came back."
  tab.click("Decide it")
  expect place_on_table(tab) == "No. 112 · South transept" and suggested(tab) == "2028 | £45,400"
}

test "a saved plan loads as it was, though its budget was raised before that brought anything back"
    with test_tabs {
  set_time_limit(120s)

  tab = open_tab("/")
  tab.click("Follow all suggestions")
  raised = (tab.stored(:local, "plan") else panic("nothing was saved")).replace("300000", "500000")
  tab.store(:local, "plan", raised)
  tab.reload()
  expect tab.is_visible("Every defect has a verdict")

  // Repeating the budget changes nothing either.
  set_budget(tab, 2027, "500,000")
  expect tab.stored(:local, "plan") == raised and tab.is_disabled("Undo")
}

test "a raise is reported by its field, with a way to the first repair that came back"
    with test_tabs {
  set_time_limit(120s)

  // Another repair is left on the table.
  tab = open_tab("/")
  tab.click("Follow all suggestions")
  put_off(tab, 112)
  tab.click("Undo")
  set_budget(tab, 2027, "301,000")
  tab.press("tab")
  expect text_of(tab, "#sheet-2027 .notice > *") == "2 deferred repairs came back. | Decide them"
  expect notices(tab) == "2 deferred repairs came back."

  tab.click("Decide them")
  expect place_on_table(tab) == "No. 154 · Choir" and suggested(tab) == "2027 | £900"
  expect tab.is_focused(css("#case"))
  tab.press("s")
  expect place_on_table(tab).starts_with("No. 87 ")
}

test "a raise is reported only until the plan changes again" with test_tabs {
  set_time_limit(120s)

  next = each("undo", "lower", "verdict", "another tab")
  tab = open_tab("/")
  set_budget(tab, 2029, "80,000")
  expect notices(tab) == "No deferred repair came back."
  match next {
    "undo" => tab.click("Undo")
    "lower" => set_budget(tab, 2029, "75,000")
    "verdict" => {
      tab.click("Decide")
      tab.press("1")
      tab.click("Program")
    }
    else => open_tab("/").press("1")
  }

  expect notices(tab) == ""
}

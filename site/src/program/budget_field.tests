import test_tabs { css, open_tab, role }
import ../helpers { set_budget, text_of }

test read_budget {
  "£500,000"             => 500_000
  " £ 500000 "           => 500_000
  "0"                    => 0
  "£999,999,999"         => 999_999_999
  "£1,000,000,000"       => none
  "99999999999999999999" => none
  "£-5"                  => none
  "£"                    => none
  "££5"                  => none
  "5£"                   => none
  "£12.50"               => none
  "500,00"               => none
  ",500"                 => none
}

test "every budget reads back, with or without its £ and its commas" (budget: Budget) {
  for typed in ["{budget}", "£{budget}", budget.with_commas(), "£{budget.with_commas()}"] {
    expect read_budget(typed) == budget
  }
}

test "a budget is shown with commas, however it was typed" with test_tabs {
  tab = open_tab("/")
  for typed in ["£1234567", "1234567", "£1,234,567"] {
    set_budget(tab, 2031, typed)
    expect tab.value("Budget for 2031") == "1,234,567"
    expect text_of(tab, "#sheet-2031 .balance") == "£1,234,567 left"
  }
}

test "a refusal says what's wanted, and the mistake stays only until the field is left"
    with test_tabs {
  mistake = each("lots", "", "-5", "£12.50", "1000000000")
  refusal: List<Text> = ["A budget has to be whole pounds from £0 to £999,999,999."]
  tab = open_tab("/")
  set_budget(tab, 2028, mistake)
  expect tab.texts(css("#sheet-2028 [role=alert]")) == refusal
  expect tab.value("Budget for 2028") == mistake

  tab.press("tab")
  expect tab.texts(role(:alert)) == refusal
  expect tab.value("Budget for 2028") == "170,000" and tab.is_disabled("Undo")

  set_budget(tab, 2028, "170000")
  expect tab.count(role(:alert)) == 0
}

test "a refused budget doesn't hide one that another tab sets" with test_tabs {
  first = open_tab("/")
  second = open_tab("/")
  set_budget(first, 2028, "lots")
  set_budget(second, 2028, "5000")
  expect first.value("Budget for 2028") == "5,000" and first.count(role(:alert)) == 0
}

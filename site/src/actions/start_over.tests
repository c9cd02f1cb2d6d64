import test_tabs { open_tab }
import ../helpers { give_year, spent_in, text_of }

with test_tabs

test "starting over asks first, and can be undone" {
  tab = open_tab("/")
  expect tab.is_disabled("Start over")
  give_year(tab, 112, 2028)
  tab.click("Start over")
  tab.click("Cancel")
  expect spent_in(tab, 2028) == "1 job, £45,400"

  tab.click("Start over")
  tab.click("Clear the plan")
  expect spent_in(tab, 2028) == "0 jobs, £0" and text_of(tab, ".caption strong") == "2027"
  tab.click("Undo")
  expect spent_in(tab, 2028) == "1 job, £45,400"
}

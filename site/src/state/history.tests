import test_tabs { open_tab }
import ../helpers { give_year, on_table, pick_pin, put_off, spent_in, text_of, to_decide }

with test_tabs

test "Undo takes back a verdict and shows its repair, and Redo gives it again" {
  tab = open_tab("/")
  give_year(tab, 112, 2028)
  give_year(tab, 112, 2028)
  give_year(tab, 112, 2027)

  tab.click("Undo")
  expect on_table(tab) == "Rose window bowing inward"
  expect (spent_in(tab, 2027), spent_in(tab, 2028)) == ("0 jobs, £0", "1 job, £45,400")

  // Giving the same verdict twice was only one step.
  tab.click("Undo")
  expect spent_in(tab, 2028) == "0 jobs, £0" and tab.is_disabled("Undo")

  tab.click("Redo")
  tab.reload()
  expect spent_in(tab, 2028) == "1 job, £45,400"
}

test "the page says when Undo, Redo or another tab has changed the plan" {
  tab = open_tab("/")
  put_off(tab, 112)
  pick_pin(tab, 112)
  tab.click("Put it back in the queue")

  tab.click("Undo")
  expect text_of(tab, ".minute") == "The last change was undone."
  expect on_table(tab) == "Rose window bowing inward"
  expect text_of(tab, ".case .standing span") == "Deferred" and to_decide(tab) == "166 to decide"

  tab.click("Redo")
  expect text_of(tab, ".minute") == "The change was made again."
  expect to_decide(tab) == "167 to decide"

  give_year(open_tab("/"), 30, 2029)
  expect text_of(tab, ".minute") == "The plan was changed in another tab."
}

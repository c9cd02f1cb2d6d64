import test_tabs { css, open_tab }
import ./helpers { give_year, pin, spent_in, text_of, to_decide }

with test_tabs

test "two tabs add to one plan, and neither can undo the other's work" {
  first = open_tab("/")
  second = open_tab("/")
  give_year(first, 112, 2027)
  give_year(second, 110, 2027)

  expect spent_in(first, 2027) == "2 jobs, £61,600" and spent_in(second, 2027) == "2 jobs, £61,600"
  expect first.is_disabled("Undo")
  second.click("Undo")
  expect spent_in(first, 2027) == "1 job, £42,000"
}

test "a plan that an earlier version saved is still read" {
  tab = open_tab("/")
  verdicts = `[[111,{"deferred":[12600,12600,12600,12600,12600]}],[110,{"scheduled":2027}]]`
  tab.store(:local, "plan", `{"verdicts":` + verdicts + `,"budgets":[30000,0,0,0,0]}`)
  tab.reload()
  expect text_of(tab, "#year-2027 .balance") == "£2,400 left"
  expect tab.name_of(pin(111)).ends_with("Cheap now, in 2027.")
}

// It has No. 110 lowered to 8 m, a finial added beside it, and Nos. 1 and 2 struck out.
const revised_plan = `{"verdicts":[[110,{"scheduled":2027}],[201,{"scheduled":2027}]],`
  + `"budgets":[30000,0,0,0,0],"revisions":{"amended":[[110,{"number":110,"part":"south_transept",`
  + `"title":"Cross","remedy":"","from":62,"to":68,"height":8,"urgency":"dangerous",`
  + `"worsening":"rapid","estimate":12400}]],"added":[{"number":201,"part":"nave","title":"Finial",`
  + `"remedy":"","from":63,"to":66,"height":4,"urgency":"urgent","worsening":"slow",`
  + `"estimate":2000}],"struck_out":[1,2]}}`

test "a plan is priced for the survey that was saved with it" {
  tab = open_tab("/")
  tab.store(:local, "plan", revised_plan)
  tab.reload()
  expect spent_in(tab, 2027) == "2 jobs, £17,000" and to_decide(tab) == "197 to decide"
  expect text_of(tab, ".minute strong") == "199 defects, and money for a few."
}

test "a saved survey isn't read if two defects share a number, or one is out of bounds" {
  (good, bad) = each(
    (`"number":201`, `"number":200`),
    (`"number":110`, `"number":111`),
    (`"title":"Finial"`, `"title":""`),
    (`"to":66`, `"to":63`),
    (`"estimate":2000`, `"estimate":10000000`),
  )
  tab = open_tab("/")
  tab.store(:local, "plan", revised_plan.replace(good, bad))
  tab.reload()
  expect text_of(tab, ".minute") == "Your saved plan couldn't be read, so this is a fresh one."
}

test "a saved plan that has been damaged gives way to a fresh one, and the page says so" {
  tab = open_tab("/")
  tab.store(:local, "plan", `{"verdicts":[[110,{"scheduled":1999}]],"budgets":[1]}`)
  tab.reload()
  expect to_decide(tab) == "167 to decide"
  expect text_of(tab, ".minute") == "Your saved plan couldn't be read, so this is a fresh one."
}

test "however a plan is damaged, it's kept, and the committee is told if they've lost sight of it" {
  set_time_limit(120s)

  (good, bad) = each(
    ("]}", ""),
    (`"scheduled":2027`, `"scheduled":2032`),
    (`"scheduled"`, `"postponed"`),
    ("300000", "-1"),
    ("300000,", ""),
  )
  tab = open_tab("/")
  tab.press("1")
  damaged = (tab.stored(:local, "plan") else panic("nothing was saved")).replace(good, bad)

  // A page that's open already goes on with the plan that it has.
  tab.reload()
  tab.store(:local, "plan", damaged)
  expect spent_in(tab, 2027) == "1 job, £27,600"
  expect text_of(tab, ".minute").starts_with("Two hundred defects")

  tab.reload()
  expect spent_in(tab, 2027) == "0 jobs, £0"
  expect text_of(tab, ".minute").starts_with("Your saved plan couldn't be read")

  tab.press("1")
  expect text_of(tab, ".minute").starts_with("No. 110 goes in 2027")
  expect tab.stored(:local, "plan.unread") == damaged
}

test "the committee is told if its verdict couldn't be saved" {
  tab = open_tab("/")
  tab.set_storage_full(true)
  tab.press("1")
  expect tab.has_text(css("[role=alert]"), "Your changes couldn't be saved on this device.")
}

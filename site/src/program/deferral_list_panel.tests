import csv
import json
import test_tabs { BrowserTab, css, open_tab }
import ../helpers {
  add_finial, amend, estimate_field, give_year, on_table, pin, place_on_table, put_off, set_budget,
  suggested, text_of, to_decide,
}
import ../rules/defect { Defect }
import ../rules/plan { Plan }
import ../survey

with test_tabs

// A year's list, as each repair's number and saving.
fn listed(tab: BrowserTab, year: Int) -> Text {
  cells = tab.texts(css("#sheet-{year} .deferral-list td"))
  cells.chunks(4).map(row => "{row[0]} ({row[3]})").join(", ")
}

fn outcome(tab: BrowserTab, year: Int) -> Text { text_of(tab, "#sheet-{year} .outcome") }

fn lists(tab: BrowserTab) -> Int { tab.count(css("h4", text: "Suggested for deferral")) }

fn total_of(tab: BrowserTab, year: Int) -> Text { text_of(tab, "#sheet-{year} .sum strong") }

fn report(tab: BrowserTab) -> Text { text_of(tab, ".list-deferred") }

fn open_full_program() -> BrowserTab {
  tab = open_tab("/")
  tab.click("Follow all suggestions")
  tab.click("Program")
  tab
}

// The rose window's tender comes in high. This leaves the Program screen showing.
fn raise_tender(tab: BrowserTab) {
  tab.click("Decide")
  amend(tab, 112, estimate_field, "£40,000")
  tab.click("Program")
}

test "a high tender gives its year a list, where a year that's exactly on budget has none" {
  set_time_limit(120s)

  tab = open_full_program()
  expect lists(tab) == 0 and text_of(tab, "#sheet-2027 .balance") == "£0 left"

  raise_tender(tab)
  expect lists(tab) == 1 and text_of(tab, "#sheet-2028 .balance") == "£6,269 over"
  expect listed(tab, 2028) == "177 (£1,300), 173 (£1,300), 166 (£4,140)"
  expect outcome(tab, 2028) == "2028 would then cost £169,529, with £471 left."

  tab.click("Defer these")
  expect text_of(tab, "#sheet-2028 .list-deferred") == "3 repairs were deferred from 2028."
  expect tab.is_focused(css(".list-deferred")) and total_of(tab, 2028) == "£169,529"

  tab.reload()
  expect tab.texts(css(".finished p"))[0].starts_with("The program has 49 repairs for £679,079,")
  tab.click("Program")
  expect lists(tab) == 0
}

test "a pound less lists one more repair, and neither the download nor the paper has the list" {
  set_time_limit(120s)

  tab = open_full_program()
  set_budget(tab, 2027, "£297,700")
  expect listed(tab, 2027) == "141 (£2,300)"
  expect outcome(tab, 2027) == "2027 would then cost £297,700, with £0 left."

  set_budget(tab, 2027, "£297,699")
  expect listed(tab, 2027) == "141 (£2,300), 180 (£700)"
  expect outcome(tab, 2027) == "2027 would then cost £297,000, with £699 left."

  tab.click("Download CSV")
  expect csv.rows(tab.downloads()[0].text(), ',')[1..].size == 52
  expect tab.is_visible("Suggested for deferral")
  tab.set_printing(true)
  expect not tab.is_visible("Suggested for deferral") and listed(tab, 2027) == ""
  expect tab.texts(css(".year-sheet .repair")).size == 52
}

test "a repair that was taken out is kept if the year can pay for it after all" {
  set_time_limit(120s)

  tab = open_full_program()
  set_budget(tab, 2028, "£160,000")
  expect listed(tab, 2028) == "177 (£1,300), 173 (£1,300), 166 (£4,140), 176 (£3,812)"
  expect outcome(tab, 2028) == "2028 would then cost £159,117, with £883 left."

  shown = text_of(tab, ".deferral-list")
  tab.click("Defer these")
  expect total_of(tab, 2028) == "£159,117" and lists(tab) == 0
  expect tab.texts(css("#sheet-2028 td:first-child")).has("168")

  tab.click("Undo")
  expect total_of(tab, 2028) == "£169,669" and tab.value("Budget for 2028") == "160,000"
  expect text_of(tab, ".deferral-list") == shown and report(tab) == ""
}

test "a year with no money lists all its repairs" {
  set_time_limit(120s)

  tab = open_full_program()
  set_budget(tab, 2030, "£0")
  expect listed(tab, 2030) == "62 (£3,050), 63 (£38,500), 77 (£28,225)"

  tab.click("Defer these")
  expect tab.count(css("#sheet-2030 .repair")) == 0
  expect report(tab) == "3 repairs were deferred from 2030."
  expect tab.texts(css(".totals dd"))[..2] == ["49 of 200", "£609,444"]

  tab.set_printing(true)
  expect report(tab) == ""
}

test "urgent repairs are listed if need be, and a lesser one that fits stays" {
  set_time_limit(120s)

  tab = open_tab("/")
  for number in [130, 112, 133] { give_year(tab, number, 2028) }
  expect to_decide(tab) == "169 to decide"
  set_budget(tab, 2028, "£30,000")
  expect total_of(tab, 2028) == "£85,139"
  expect tab.texts(css(".deferral-list td"))[..4]
    == ["112", "Rose window bowing inward", "Urgent", "£37,400"]
  expect listed(tab, 2028) == "112 (£37,400), 130 (£37,075)"
  expect outcome(tab, 2028) == "2028 would then cost £10,664, with £19,336 left."

  tab.click("Defer these")
  expect text_of(tab, "#sheet-2028 td:first-child") == "133" and total_of(tab, 2028) == "£10,664"
  expect text_of(tab, ".risks h3") == "15 pressing repairs aren't planned in time"
  tab.click("Decide")
  expect to_decide(tab) == "165 to decide"
  expect text_of(tab, ".minute") == "2 repairs were deferred from 2028."
  for number in [111, 137, 141, 142] { expect tab.name_of(pin(number)).ends_with("Deferred.") }
}

test "of two repairs that are alike the higher number goes first, and the other saves the scaffold" {
  set_time_limit(120s)

  tab = open_tab("/")
  for _ in 0..2 {
    add_finial(tab)
    tab.press("3")
  }

  set_budget(tab, 2029, "£17,600")
  expect total_of(tab, 2029) == "£20,000"
  expect listed(tab, 2029) == "202 (£2,400)"
  set_budget(tab, 2029, "£17,599")
  expect listed(tab, 2029) == "202 (£2,400), 201 (£17,600)"
}

test "a listed repair can be picked and given another year, and both years' lists follow" {
  set_time_limit(120s)

  tab = open_full_program()
  raise_tender(tab)
  tab.click(css("#sheet-2028 .deferral-list tbody tr:first-child .repair"))
  expect place_on_table(tab).starts_with("No. 177 ")
  tab.click(css("#verdict-2029"))
  tab.click("Program")
  expect listed(tab, 2028) == "173 (£1,300), 166 (£4,140)"
  expect listed(tab, 2029) == "177 (£7,300)"

  tab.click(css("#sheet-2029 .deferral-list footer button"))
  expect report(tab) == "1 repair was deferred from 2029."
  expect (total_of(tab, 2029), total_of(tab, 2028)) == ("£69,975", "£174,969")
  expect listed(tab, 2028) == "173 (£1,300), 166 (£4,140)" and lists(tab) == 1
}

test "a danger is never listed, and the page says why its year would still be over" {
  set_time_limit(120s)

  tab = open_tab("/")
  give_year(tab, 110, 2027)
  set_budget(tab, 2027, "£20,000")
  why = "What remains is dangerous, and a danger is never suggested for deferral."
  expect text_of(tab, ".deferral-list :is(h4, p, button)")
    == "Suggested for deferral | Nothing can be suggested. {why}"

  tab.click("Decide")
  give_year(tab, 112, 2027)
  tab.click("Program")
  expect listed(tab, 2027) == "112 (£34,000)"
  expect outcome(tab, 2027) == "2027 would then cost £27,600, and still be £7,600 over. {why}"

  tab.click("Defer these")
  expect text_of(tab, "#sheet-2027 td:first-child") == "110" and total_of(tab, 2027) == "£27,600"
  expect not tab.is_visible("Defer these")
}

test "the list follows another tab, and changes nothing by being shown" {
  set_time_limit(120s)

  (first, second) = (open_tab("/"), open_tab("/"))
  first.click("Program")
  give_year(second, 112, 2028)
  set_budget(second, 2028, "£45,399")
  saved = second.stored(:local, "plan")
  expect listed(first, 2028) == "112 (£45,400)"

  first.click(css(".deferral-list .repair"))
  expect on_table(first) == "Rose window bowing inward"
  expect suggested(first) == "2027 | £42,000" and first.stored(:local, "plan") == saved

  first.click("Program")
  set_budget(second, 2028, "£45,400")
  expect lists(first) == 0
}

test "deferring a list saves the same plan as deferring each by hand, with the same repair up next" {
  set_time_limit(120s)

  (at_once, by_hand) = (open_tab("/"), open_tab("/", browser: "another"))
  for tab in [at_once, by_hand] {
    for number in [130, 112, 133] { give_year(tab, number, 2028) }
    set_budget(tab, 2028, "£30,000")
    tab.click(css(".deferral-list tbody tr:last-child .repair"))
  }

  at_once.click("Program")
  at_once.click("Defer these")
  at_once.click("Decide")
  for number in [112, 130] { put_off(by_hand, number) }
  expect at_once.stored(:local, "plan") == by_hand.stored(:local, "plan")
  expect on_table(at_once) == on_table(by_hand)
}

test "a press that changes the list, by saving a budget that was being typed, defers nothing" {
  set_time_limit(120s)

  tab = open_tab("/")
  give_year(tab, 130, 2028)
  give_year(tab, 171, 2028)
  set_budget(tab, 2028, "£50,000")
  expect listed(tab, 2028) == "171 (£18,570)"

  // The new list is as long as the old, so the button stays under the pointer.
  tab.type("Budget for 2028", "£20,000")
  tab.hover("Defer these")
  tab.pointer_down()
  tab.pointer_up()
  expect listed(tab, 2028) == "130 (£46,075)" and report(tab) == ""

  tab.click("Defer these")
  expect text_of(tab, "#sheet-2028 td:first-child") == "171"
}

// As many defects as there can be, all in 2031 with no money, and each as large as it can be.
fn largest_plan() -> Plan {
  surveyed = survey.revised_by(survey.opening_plan)
  largest = Defect {
    ..surveyed[0],
    title: "W".repeat(80),
    from: 0,
    to: 120,
    height: 64,
    urgency: :necessary,
    worsening: :rapid,
    estimate: 9_999_999,
  }

  var plan = Plan([0, 0, 0, 0, 0])
  for number in 1..=200 { plan.revisions.amend(surveyed, Defect { ..largest, number }) }

  for _ in 201..=300 { _ = plan.revisions.add(largest) }
  for number in 1..=300 { plan.pencil_in(number, 2031) }
  plan
}

test "the longest list is all on one page, fits a phone, and can be deferred" {
  set_time_limit(120s)

  tab = open_tab("/")
  tab.store(:local, "plan", json.encode(largest_plan()))
  tab.resize(360, 740)
  tab.click("Program")

  // The work doubles by 2031, and the last to go takes down 24 bays at £21,600.
  rows = listed(tab, 2031).split_text(", ").list()
  expect rows.size == 300 and (rows[0], rows[299]) == ("300 (£19,999,998)", "1 (£20,518,398)")
  expect not tab.overflows_horizontally(css("html"))
  expect not tab.overflows_horizontally(css(".deferral-list"))

  tab.click("Defer these")
  expect report(tab) == "300 repairs were deferred from 2031."
  box = tab.bounding_box(css(".list-deferred"))
  expect box.y >= 0.0 and box.y + box.height <= 740.0
}

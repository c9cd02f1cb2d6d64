// Steps and questions that the page tests share. These are the defects that they use:
//
// - 110, the gable cross, is dangerous and first in the queue. It needs 8 levels of bays 13 and 14,
//   at £7,600 a bay. The work is £12,400, and rises by a quarter each year.
// - 112, the rose window, is urgent. It needs 5 levels of those bays, at £4,000 a bay. The work is
//   £34,000, and rises by a tenth each year.
// - 130, the bell frame, is urgent. It needs 11 levels of those bays, at £12,100 a bay. The work is
//   £17,500, and rises by a quarter each year.
import test_tabs { BrowserTab, css, wait }

pub fn pin(number: Int) -> Text { css(".pin[data-number='{number}']") }

pub fn text_of(tab: BrowserTab, selector: Str) -> Text { tab.texts(css(selector)).join(" | ") }

pub fn on_table(tab: BrowserTab) -> Text { text_of(tab, ".case h2") }

// The number and part of the repair that's on the table.
pub fn place_on_table(tab: BrowserTab) -> Text { text_of(tab, ".case .place") }

// What's suggested for the repair that's on the table: a year and its price, or "Defer".
pub fn suggested(tab: BrowserTab) -> Text { text_of(tab, ".suggested :is(.when, .total)") }

pub fn to_decide(tab: BrowserTab) -> Text { text_of(tab, ".agenda h3") }

pub fn spent_in(tab: BrowserTab, year: Int) -> Text { text_of(tab, "#year-{year} .spent") }

// This needs the Register screen to be showing.
pub fn search(tab: BrowserTab, words: Str) {
  tab.type(css("input[type=search]"), words)
  wait(1s)
}

// Without the pause, two clicks on one pin would be a double click, which zooms the drawing.
pub fn click_once(tab: BrowserTab, target: Str) {
  wait(1s)
  tab.click(target)
}

// Puts a repair on the table. This needs the Decide screen to be showing.
pub fn pick_pin(tab: BrowserTab, number: Int) { click_once(tab, pin(number)) }

// This works from any screen, and leaves the repair on the table.
pub fn suggested_for(tab: BrowserTab, number: Int) -> Text {
  tab.click("Decide")
  pick_pin(tab, number)
  suggested(tab)
}

pub fn give_year(tab: BrowserTab, number: Int, year: Int) {
  pick_pin(tab, number)
  tab.click(css("#verdict-{year}"))
}

pub fn put_off(tab: BrowserTab, number: Int) {
  pick_pin(tab, number)
  tab.click(css("#verdict-defer"))
}

// This leaves the Program screen showing.
pub fn set_budget(tab: BrowserTab, year: Int, typed: Str) {
  tab.click("Program")
  tab.type("Budget for {year}", typed)
  tab.press("enter")
}

// The width that a bar's style gives it, to the nearest percent.
pub fn percent_wide(tab: BrowserTab, selector: Str) -> Int? {
  style = try tab.attribute(css(selector), "style")
  (_, width) = style.cut(':')
  (percent, _) = (try width).cut('%')
  (try percent.trim().to_float()).round().to_int()
}

pub const estimate_field = "Estimate (£, at 2027's prices)"

// Opens the form for a new defect, and types these in all its fields but the remedy.
fn describe(tab: BrowserTab, answers: [Str; 8]) {
  labels = [
    "Title",
    "Part",
    "From (m)",
    "To (m)",
    "Height (m)",
    "Urgency",
    "Worsening",
    estimate_field,
  ]
  tab.click("Add a defect")
  for at, label in labels { tab.type(label, answers[at]) }
}

// The gable cross's scaffold would reach it.
pub fn describe_finial(tab: BrowserTab) {
  describe(tab, [
    "Cracked finial", "South transept", "63", "66", "30", "Necessary", "+10% a year", "£2,000",
  ])
}

pub fn add_finial(tab: BrowserTab) {
  describe_finial(tab)
  tab.click("Add it")
}

// It needs no scaffold, and costs the same in every year.
pub fn add_drain(tab: BrowserTab, estimate: Str) {
  describe(tab, ["Collapsed drain", "Nave", "30", "33", "1", "Urgent", "Stable", estimate])
  tab.click("Add it")
}

// Opens a defect's form, and changes one field.
pub fn start_amending(tab: BrowserTab, number: Int, field: Str, typed: Str) {
  pick_pin(tab, number)
  tab.click("Amend")
  tab.type(field, typed)
}

pub fn amend(tab: BrowserTab, number: Int, field: Str, typed: Str) {
  start_amending(tab, number, field, typed)
  tab.click("Save")
}

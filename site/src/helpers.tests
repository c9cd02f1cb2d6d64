// Steps and questions that the page tests share. These are the defects that they use:
//
// - 110, the gable cross, is dangerous and first in the queue. It needs 8 levels of bays 13 and 14,
//   at £7,600 a bay. The work is £12,400, and rises by a quarter each year.
// - 112, the rose window, is urgent. It needs 5 levels of those bays, at £4,000 a bay. The work is
//   £34,000, and rises by a tenth each year.
// - 130, the bell frame, is urgent. It needs 11 levels of those bays, at £12,100 a bay. The work is
//   £17,500, and rises by a quarter each year.
import test_tabs { BrowserTab, css, wait }

pub fn pin(number: Int) -> Text { css(".pin[data-number='{number}']") }

pub fn text_of(tab: BrowserTab, selector: Str) -> Text { tab.texts(css(selector)).join(" | ") }

pub fn on_table(tab: BrowserTab) -> Text { text_of(tab, ".case h2") }

pub fn to_decide(tab: BrowserTab) -> Text { text_of(tab, ".agenda h3") }

pub fn spent_in(tab: BrowserTab, year: Int) -> Text { text_of(tab, "#year-{year} .spent") }

// This needs the Register screen to be showing.
pub fn search(tab: BrowserTab, words: Str) {
  tab.type(css("input[type=search]"), words)
  wait(1s)
}

pub fn give_year(tab: BrowserTab, number: Int, year: Int) {
  tab.click(pin(number))
  tab.click(css("#verdict-{year}"))
}

pub fn put_off(tab: BrowserTab, number: Int) {
  tab.click(pin(number))
  tab.click(css("#verdict-defer"))
}

// This leaves the Program screen showing.
pub fn set_budget(tab: BrowserTab, year: Int, typed: Str) {
  tab.click("Program")
  tab.type("Budget for {year}", typed)
  tab.press("enter")
}

// The width that a bar's style gives it, to the nearest percent.
pub fn percent_wide(tab: BrowserTab, selector: Str) -> Int? {
  style = try tab.attribute(css(selector), "style")
  (_, width) = style.cut(':')
  (percent, _) = (try width).cut('%')
  (try percent.trim().to_float()).round().to_int()
}

pub const estimate_field = "Estimate (£, at 2027's prices)"

// Opens the form, and describes a finial that the gable cross's scaffold would reach.
pub fn describe_finial(tab: BrowserTab) {
  tab.click("Add a defect")
  tab.type("Title", "Cracked finial")
  tab.type("Part", "South transept")
  tab.type("From (m)", "63")
  tab.type("To (m)", "66")
  tab.type("Height (m)", "30")
  tab.type("Urgency", "Necessary")
  tab.type("Worsening", "+10% a year")
  tab.type(estimate_field, "£2,000")
}

pub fn add_finial(tab: BrowserTab) {
  describe_finial(tab)
  tab.click("Add it")
}

// Opens a defect's form, and changes one field. Enter picks the pin, as two clicks would zoom.
pub fn start_amending(tab: BrowserTab, number: Int, field: Str, typed: Str) {
  tab.press_in(pin(number), "enter")
  tab.click("Amend")
  tab.type(field, typed)
}

pub fn amend(tab: BrowserTab, number: Int, field: Str, typed: Str) {
  start_amending(tab, number, field, typed)
  tab.click("Save")
}

import json
import test_tabs { css, open_tab, role }
import ../helpers {
  add_finial, describe_finial, estimate_field, on_table, pin, spent_in, text_of, to_decide,
}
import ../rules/examples { example }
import ../survey

with test_tabs

test "a defect that's added goes on the table, and shares scaffold like any other" {
  set_time_limit(120s)

  tab = open_tab("/")
  tab.press("1")
  describe_finial(tab)
  for target in ["Title", "Urgency", "Cancel"] {
    for key in ["1", "d", "s", "ctrl+z"] { tab.press_in(target, key) }
  }

  tab.click("Cancel")
  expect spent_in(tab, 2027) == "1 job, £27,600" and to_decide(tab) == "168 to decide"

  add_finial(tab)
  expect text_of(tab, ".minute") == "No. 201 is added, and awaits a verdict."
  expect on_table(tab) == "Cracked finial" and to_decide(tab) == "169 to decide"
  expect text_of(tab, ".case .place") == "No. 201 · South transept" and tab.is_focused(css("#case"))
  expect tab.texts(css(".verdict .total"))[..2] == ["£2,000", "£17,400"]
  expect text_of(tab, ".suggested .when") == "2027" and tab.count(css(".remedy")) == 0

  tab.press("1")
  tab.reload()
  expect spent_in(tab, 2027) == "2 jobs, £29,600"
  tab.click("Program")
  expect text_of(tab, "#sheet-2027 td:nth-child(5)") == "£7,600 | £7,600"
  expect text_of(tab, ".totals div:first-child dd") == "2 of 201"
  tab.click("Download CSV")
  expect tab.downloads()[0].text().contains("2027,201,South transept,Cracked finial,Necessary,")
}

test "a refusal says what's wanted beside its field, keeps what was typed, and is no step" {
  set_time_limit(120s)

  (label, name, mistake, wanted) = each(
    ("Title", "title", "   ", "Give it a title of 1 to 80 characters."),
    ("From (m)", "to", "66", "Give whole meters up to 120, and more than From."),
    ("Height (m)", "height", "65", "Give whole meters from 0 to 64."),
    (
      estimate_field,
      "estimate",
      "12.50",
      "An estimate has to be whole pounds from £0 to £9,999,999.",
    ),
  )
  tab = open_tab("/")
  describe_finial(tab)
  tab.type(label, mistake)
  tab.click("Add it")
  expect text_of(tab, ".field-{name} [role=alert]") == wanted and tab.count(role(:alert)) == 1
  expect tab.value(label) == mistake and tab.value("To (m)") == "66"
  expect tab.is_focused(css("#field-{name}"))

  tab.press("escape")
  expect tab.is_disabled("Undo") and to_decide(tab) == "167 to decide"
}

test "a number isn't given twice, and Start over takes back what was added" {
  set_time_limit(120s)

  tab = open_tab("/")
  add_finial(tab)
  tab.click("Strike out")
  tab.click("Register")
  add_finial(tab)
  expect text_of(tab, ".case .place") == "No. 202 · South transept"

  tab.click("Register")
  for _ in 0..2 { tab.click(css("th button", text: "No.")) }
  tab.click("Start over")
  expect tab.has_text(css("dialog"), "The original survey is restored too")
  tab.click("Clear the plan")
  expect tab.texts(css("tbody td:first-child"))[0] == "200"

  tab.click("Undo")
  expect tab.texts(css("tbody td:is(:first-child, :last-child)"))[..4]
    == ["202", "Awaiting a verdict", "201", "Struck out Restore"]
}

test "a remedy is shown with one period" {
  tab = open_tab("/")
  describe_finial(tab)
  tab.type("Remedy (optional)", each(" Pin it ", "Pin it."))
  tab.press("enter")
  expect text_of(tab, ".remedy") == "Pin it."
}

test "the form draws the pin and its scaffold as soon as it has a place" {
  tab = open_tab("/")
  tab.click("Add a defect")
  tab.type("From (m)", "63")
  tab.type("To (m)", "66")
  expect tab.count(css(".large-pin")) == 0

  tab.type("Height (m)", "30")
  expect tab.attribute(css(".large-pin"), "transform") == "translate(645 -300) scale(2)"
  expect tab.count(css("dialog .missing")) == 16
    and tab.count(css("dialog [data-cell='14/8']")) == 1
  expect text_of(tab, "dialog figcaption") == "Bays 13–14, 8 levels: £15,200 if alone"

  tab.type("Height (m)", "2")
  expect tab.count(css("dialog .missing")) == 0
  expect text_of(tab, "dialog figcaption") == "It needs no scaffold."
}

test "on a phone, the drawing stays in sight and doesn't cover the field that's being filled in" {
  set_time_limit(120s)

  tab = open_tab("/")
  tab.resize(360, 560)
  describe_finial(tab)
  expect not tab.overflows_horizontally(css("dialog"))
  for label in [estimate_field, "Height (m)", "Title"] {
    tab.focus(label)
    (drawing, field) = (tab.bounding_box(css("dialog figure")), tab.bounding_box(label))
    expect drawing.y >= 0.0 and drawing.y + drawing.height <= field.y
    expect field.y + field.height <= tab.bounding_box(css("dialog footer")).y
  }
}

test "tabs that add at the same time get their own numbers, and any after No. 300 is refused" {
  set_time_limit(120s)

  var plan = copy survey.opening_plan
  for _ in 0..98 { _ = plan.revisions.add(example(0)) }
  tabs = [open_tab("/"), open_tab("/"), open_tab("/")]
  tabs[0].store(:local, "plan", json.encode(plan))
  for tab in tabs { describe_finial(tab) }

  for tab in tabs[..2] { tab.click("Add it") }
  expect tabs[..2].map(tab => text_of(tab, ".case .place"))
    == ["No. 299 · South transept", "No. 300 · South transept"]

  expect text_of(tabs[2], ".outcome") == "No more can be added, since No. 300 is the last."
  tabs[2].press_in("Title", "enter")
  expect tabs[2].is_disabled("Add it") and tabs[0].count(css(".pin")) == 300
}

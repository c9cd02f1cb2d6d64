import json
import test_tabs { css, open_tab, role }
import ../helpers {
  add_finial, amend, describe_finial, estimate_field, give_year, on_table, pick_pin, pin,
  place_on_table, put_off, spent_in, start_amending, suggested, text_of, to_decide,
}
import ../rules/examples { example }
import ../survey

with test_tabs

test "a defect that's added goes on the table, and shares scaffold like any other" {
  set_time_limit(120s)

  tab = open_tab("/")
  tab.press("1")
  describe_finial(tab)
  for target in ["Title", "Urgency", "Cancel"] {
    for key in ["1", "d", "s", "ctrl+z"] { tab.press_in(target, key) }
  }

  tab.click("Cancel")
  expect spent_in(tab, 2027) == "1 job, £27,600" and to_decide(tab) == "168 to decide"

  add_finial(tab)
  expect text_of(tab, ".minute") == "No. 201 is added, and awaits a verdict."
  expect on_table(tab) == "Cracked finial" and to_decide(tab) == "169 to decide"
  expect place_on_table(tab) == "No. 201 · South transept" and tab.is_focused(css("#case"))
  expect tab.texts(css(".verdict .total"))[..2] == ["£2,000", "£17,400"]
  expect suggested(tab) == "2027 | £2,000" and tab.count(css(".remedy")) == 0

  tab.press("1")
  tab.reload()
  expect spent_in(tab, 2027) == "2 jobs, £29,600"
  tab.click("Program")
  expect text_of(tab, "#sheet-2027 td:nth-child(5)") == "£7,600 | £7,600"
  expect text_of(tab, ".totals div:first-child dd") == "2 of 201"
  tab.click("Download CSV")
  expect tab.downloads()[0].text().contains("2027,201,South transept,Cracked finial,Necessary,")
}

test "a refusal says what's wanted beside its field, keeps what was typed, and is no step" {
  set_time_limit(120s)

  (label, name, mistake, wanted) = each(
    ("Title", "title", "   ", "Give it a title of 1 to 80 characters."),
    ("From (m)", "to", "66", "Give whole meters up to 120, and more than From."),
    ("Height (m)", "height", "65", "Give whole meters from 0 to 64."),
    (
      estimate_field,
      "estimate",
      "12.50",
      "An estimate has to be whole pounds from £0 to £9,999,999.",
    ),
  )
  tab = open_tab("/")
  describe_finial(tab)
  tab.type(label, mistake)
  tab.click("Add it")
  expect text_of(tab, ".field-{name} [role=alert]") == wanted and tab.count(role(:alert)) == 1
  expect tab.value(label) == mistake and tab.value("To (m)") == "66"
  expect tab.is_focused(css("#field-{name}"))

  tab.press("escape")
  expect tab.is_disabled("Undo") and to_decide(tab) == "167 to decide"
}

test "a number isn't given twice, and Start over takes back what was added" {
  set_time_limit(120s)

  tab = open_tab("/")
  add_finial(tab)
  tab.click("Strike out")
  tab.click("Register")
  add_finial(tab)
  expect place_on_table(tab) == "No. 202 · South transept"

  tab.click("Register")
  for _ in 0..2 { tab.click(css("th button", text: "No.")) }
  tab.click("Start over")
  expect tab.has_text(css("dialog"), "The original survey is restored too")
  tab.click("Clear the plan")
  expect tab.texts(css("tbody td:first-child"))[0] == "200"

  tab.click("Undo")
  expect tab.texts(css("tbody td:is(:first-child, :last-child)"))[..4]
    == ["202", "Awaiting a verdict", "201", "Struck out Restore"]
}

test "a remedy is shown with one period" {
  tab = open_tab("/")
  describe_finial(tab)
  tab.type("Remedy (optional)", each(" Pin it ", "Pin it."))
  tab.press("enter")
  expect text_of(tab, ".remedy") == "Pin it."
}

test "the form draws the pin and its scaffold as soon as it has a place" {
  tab = open_tab("/")
  tab.click("Add a defect")
  tab.type("From (m)", "63")
  tab.type("To (m)", "66")
  expect tab.count(css(".large-pin")) == 0

  tab.type("Height (m)", "30")
  expect tab.attribute(css(".large-pin"), "transform") == "translate(645 -300) scale(2)"
  expect tab.count(css("dialog .missing")) == 16
    and tab.count(css("dialog [data-cell='14/8']")) == 1
  expect text_of(tab, "dialog figcaption") == "Bays 13–14, 8 levels: £15,200 if alone"

  tab.type("Height (m)", "2")
  expect tab.count(css("dialog .missing")) == 0
  expect text_of(tab, "dialog figcaption") == "It needs no scaffold."
}

test "on a phone, the drawing stays in sight and doesn't cover the field that's being filled in" {
  set_time_limit(120s)

  tab = open_tab("/")
  tab.resize(360, 560)
  describe_finial(tab)
  expect not tab.overflows_horizontally(css("dialog"))
  for label in [estimate_field, "Height (m)", "Title"] {
    tab.focus(label)
    (drawing, field) = (tab.bounding_box(css("dialog figure")), tab.bounding_box(label))
    expect drawing.y >= 0.0 and drawing.y + drawing.height <= field.y
    expect field.y + field.height <= tab.bounding_box(css("dialog footer")).y
  }
}

test "tabs that add at the same time get their own numbers, and any after No. 300 is refused" {
  set_time_limit(120s)

  var plan = copy survey.opening_plan
  for _ in 0..98 { _ = plan.revisions.add(example(0)) }
  tabs = [open_tab("/"), open_tab("/"), open_tab("/")]
  tabs[0].store(:local, "plan", json.encode(plan))
  for tab in tabs { describe_finial(tab) }

  for tab in tabs[..2] { tab.click("Add it") }
  expect tabs[..2].map(tab => place_on_table(tab))
    == ["No. 299 · South transept", "No. 300 · South transept"]

  expect text_of(tabs[2], ".outcome") == "No more can be added, since No. 300 is the last."
  tabs[2].press_in("Title", "enter")
  expect tabs[2].is_disabled("Add it") and tabs[0].count(css(".pin")) == 300
}

test "a planned repair keeps its year at the new price, and the form gives any overspend" {
  set_time_limit(120s)

  tab = open_tab("/")
  tab.click("Follow all suggestions")
  start_amending(tab, 112, estimate_field, "£40,000")
  expect text_of(tab, ".outcome") == "2028 will cost £176,269, which is £6,269 over."
  tab.click("Save")
  expect text_of(tab, ".minute")
    == "No. 112 is amended, and stays in 2028. No other repair came back."
  expect spent_in(tab, 2028).ends_with(" £176,269")
    and text_of(tab, ".years .over") == "£6,269 over"
  tab.click("Program")
  expect tab.texts(css(".totals dd"))[..2] == ["52 of 200", "£685,819"]

  // The money that this frees brings nothing back.
  tab.click("Decide")
  start_amending(tab, 112, estimate_field, "£4,000")
  expect text_of(tab, ".outcome") == "2028 will cost £136,669."
  tab.click("Save")
  expect spent_in(tab, 2028).ends_with(" £136,669") and tab.count(css(".agenda")) == 0
}

test "a planned repair that worsens faster costs more in its year, as the form said it would" {
  tab = open_tab("/")
  give_year(tab, 112, 2028)
  start_amending(tab, 112, "Worsening", "+25% a year")
  expect text_of(tab, ".outcome") == "2028 will cost £50,500."
  tab.click("Save")
  expect spent_in(tab, 2028) == "1 job, £50,500"
}

test "scaffold that an amendment adds brings repairs back, in the same step" {
  tab = open_tab("/")
  tab.press("1")
  amend(tab, 110, "Height (m)", "46")
  expect text_of(tab, ".minute")
    == "No. 110 is amended, and stays in 2027. 4 other repairs came back."
  expect spent_in(tab, 2027) == "1 job, £40,000" and to_decide(tab) == "172 to decide"
  expect [137, 140, 141, 142].all(it => tab.name_of(pin(it)).ends_with("Cheap now, in 2027."))

  pick_pin(tab, 112)
  tab.click("Undo")
  expect tab.texts(css(".facts dd"))[0] == "32 m"
  expect spent_in(tab, 2027) == "1 job, £27,600" and to_decide(tab) == "168 to decide"
}

test "scaffold comes down when it's not needed, and brings repairs back when it goes up again" {
  tab = open_tab("/")
  tab.press("1")
  put_off(tab, 111)
  amend(tab, 110, "Height (m)", "8")
  expect spent_in(tab, 2027) == "1 job, £15,000" and to_decide(tab) == "166 to decide"

  amend(tab, 110, "Height (m)", "32")
  expect [111, 133].all(it => tab.name_of(pin(it)).ends_with("Cheap now, in 2027."))
  expect to_decide(tab) == "168 to decide"
}

test "a repair that becomes dangerous keeps 2027, and loses a later year" {
  set_time_limit(120s)

  tab = open_tab("/")
  tab.click("Follow all suggestions")
  amend(tab, 22, "Urgency", "Dangerous")
  expect tab.name_of(pin(22)).ends_with("Planned for 2027.")

  start_amending(tab, 136, "Urgency", "Dangerous")
  expect text_of(tab, ".outcome")
    == "It will leave 2029, which is too late, and await a verdict. 2029 will cost £41,325."
  tab.click("Save")
  expect text_of(tab, ".minute")
    == "No. 136 is amended, and leaves 2029 to await a verdict again. No other repair came back."
  expect spent_in(tab, 2029).ends_with(" £41,325") and to_decide(tab) == "1 to decide"
  expect suggested(tab) == "2027 | £8,700"

  tab.click("Follow all suggestions")
  expect spent_in(tab, 2027).ends_with(" £308,700")
}

test "a deferred repair awaits a verdict afresh only if the case for it has changed" {
  set_time_limit(120s)

  (field, typed, outcome, open) = each(
    (estimate_field, "£5,000", "stays deferred", 167),
    ("Height (m)", "36", "stays deferred", 167),
    ("Worsening", "+25% a year", "stays deferred", 167),
    (estimate_field, "£3,799", "awaits a verdict afresh", 168),
    ("Height (m)", "37", "awaits a verdict afresh", 168),
    ("Urgency", "Urgent", "awaits a verdict afresh", 168),
  )
  tab = open_tab("/")
  amend(tab, 3, field, typed)
  expect text_of(tab, ".minute") == "No. 3 is amended, and {outcome}. No other repair came back."
  expect to_decide(tab) == "{open} to decide"
}

test "a repair that has come back stays in the queue when its estimate rises" {
  tab = open_tab("/")
  give_year(tab, 110, 2027)
  amend(tab, 111, estimate_field, "£3,000")
  expect text_of(tab, ".minute")
    == "No. 111 is amended, and is still in the queue as cheap in 2027. No other repair came back."
}

test "a danger's urgency is lowered only after a yes, and a no keeps the form as it was typed" {
  tab = open_tab("/")
  start_amending(tab, 110, "Urgency", "Necessary")
  tab.type("Title", "Gable cross")
  tab.click("Save")
  tab.click(css("dialog.confirm button", text: "Cancel"))
  expect tab.value("Title") == "Gable cross" and tab.stored(:local, "plan") is none

  tab.click("Save")
  tab.click("Make it necessary")
  expect tab.name_of(pin(110)).starts_with("No. 110, Gable cross. Necessary")
  expect text_of(tab, ".minute").starts_with("No. 110 is amended, and still awaits a verdict.")
  expect tab.count(css("dialog")) == 0
}

test "cancelling, or saving a form that changes nothing, is no step" {
  tab = open_tab("/")
  tab.press("1")
  tab.click("Undo")
  start_amending(tab, 112, "Height (m)", "40")
  tab.click("Cancel")
  amend(tab, 112, estimate_field, "£34000")
  expect text_of(tab, ".minute") == "No. 112 is unchanged."
  expect tab.is_disabled("Undo") and tab.is_enabled("Redo")
}

test "an open form follows another tab, so its total is kept and the other's amendment is too" {
  set_time_limit(120s)

  first = open_tab("/")
  second = open_tab("/")
  first.press("1")
  start_amending(first, 110, estimate_field, "10,000")
  give_year(second, 112, 2027)
  amend(second, 110, "Height (m)", "46")
  expect first.value("Height (m)") == "46" and first.count(css("dialog .lift")) == 10
  expect text_of(first, ".outcome")
    == "Another tab has amended it, so check before you save. 2027 will cost £71,600."

  first.click("Save")
  expect spent_in(second, 2027) == "2 jobs, £71,600"
}

test "a form isn't saved once another tab has struck its defect out, even after a yes" {
  set_time_limit(120s)

  first = open_tab("/")
  second = open_tab("/")
  amend(first, 110, "Urgency", "Urgent")
  second.click("Strike out")
  second.click("Strike it out")
  saved = second.stored(:local, "plan")

  first.click("Make it urgent")
  expect text_of(first, ".outcome") == "Another tab has taken this defect out of the survey."
  first.press_in("Title", "enter")
  expect first.is_disabled("Save") and first.stored(:local, "plan") == saved
}

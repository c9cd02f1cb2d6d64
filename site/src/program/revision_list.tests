import test_tabs { BrowserTab, css, open_tab }
import ../helpers { add_finial, amend, estimate_field, pick_pin, search, start_amending, text_of }

with test_tabs

fn listed(tab: BrowserTab) -> List<Text> { tab.texts(css(".changes :is(p, strong)")) }

test "an amendment is listed against what was surveyed, until it's amended back" {
  set_time_limit(120s)

  tab = open_tab("/")
  tab.click("Follow all suggestions")
  for estimate in ["£40,000", "£4,000"] {
    amend(tab, 112, estimate_field, estimate)
    tab.click("Program")
    expect tab.is_visible("Changes since the survey")
    expect listed(tab)
      == ["No. 112, Rose window bowing inward", "Amended", "Estimate was £34,000, now {estimate}"]
    tab.click("Decide")
  }

  amend(tab, 112, estimate_field, "£34,000")
  tab.click("Program")
  expect not tab.is_visible("Changes since the survey")
  tab.click("Register")
  search(tab, "rose window")
  expect text_of(tab, "tbody td:nth-child(2)") == "Rose window bowing inward"
}

test "each defect is listed once, by number, as struck out, else added, else amended" {
  set_time_limit(120s)

  tab = open_tab("/")
  add_finial(tab)
  tab.click("Strike out")
  add_finial(tab)
  amend(tab, 202, "Title", "Lost finial")
  amend(tab, 112, "Height (m)", "20")
  tab.click("Strike out")
  amend(tab, 3, "Height (m)", "36")

  tab.click("Program")
  expect listed(tab).join(" | ")
    == "No. 3, Rotten belfry louvers | Amended | Height was 34 m, now 36 m | "
      + "No. 112, Rose window bowing inward | Struck out | "
      + "No. 201, Cracked finial | Struck out | No. 202, Lost finial | Added"

  tab.click("Register")
  search(tab, "added")
  expect text_of(tab, "tbody :is(td:first-child, .badge)") == "201 | Added | 202 | Added"
  search(tab, "amended")
  expect text_of(tab, "tbody :is(td:first-child, .badge)") == "3 | Amended | 112 | Amended"
}

test "the changes outlast following all suggestions, and putting a repair back in the queue" {
  set_time_limit(120s)

  tab = open_tab("/")
  add_finial(tab)
  amend(tab, 112, estimate_field, "£30,000")
  pick_pin(tab, 5)
  tab.click("Strike out")
  all_three = "No. 5, Crack widening in the stair turret | Struck out | "
    + "No. 112, Rose window bowing inward | Amended | Estimate was £34,000, now £30,000 | "
    + "No. 201, Cracked finial | Added"

  tab.click("Follow all suggestions")
  tab.click("Program")
  expect tab.texts(css(".totals dd"))[..2] == ["47 of 200", "£678,638"]
  expect listed(tab).join(" | ") == all_three

  tab.click("Decide")
  pick_pin(tab, 112)
  tab.click("Put it back in the queue")
  tab.click("Program")
  expect tab.texts(css(".totals dd"))[..2] == ["46 of 200", "£648,638"]
  expect listed(tab).join(" | ") == all_three
}

test "everything that differs is listed, and the longest words fit a phone and the paper" {
  set_time_limit(120s)

  (title, remedy) = ("W".repeat(80), "M".repeat(200))
  tab = open_tab("/")
  tab.resize(360, 740)
  start_amending(tab, 3, "Title", title)
  tab.type("Remedy (optional)", remedy)
  tab.type("Part", "Spire")
  tab.type("From (m)", "0")
  tab.type("To (m)", "120")
  tab.type("Height (m)", "64")
  tab.type("Urgency", "Urgent")
  tab.type("Worsening", "Stable")
  tab.type(estimate_field, "9999999")
  tab.click("Save")
  tab.press("5")
  tab.click("Undo")
  tab.click("Redo")
  for screen in ["Decide", "Register", "Program"] {
    tab.click(screen)
    expect (screen, tab.overflows_horizontally(css("html"))) == (screen, false)
  }

  tab.set_printing(true)
  tab.resize(718, 700)
  expect listed(tab)[2..] == [
    "Title was “Rotten belfry louvers”, now “{title}”",
    "Remedy was “Renew them in green oak”, now “{remedy}”",
    "Part was West tower, now Spire",
    "From was 3 m, now 0 m",
    "To was 6 m, now 120 m",
    "Height was 34 m, now 64 m",
    "Urgency was Necessary, now Urgent",
    "Worsening was +10% a year, now Stable",
    "Estimate was £3,800, now £9,999,999",
  ]

  // A table's empty margin is wider than the paper, so this looks at what has words in it.
  for part in [".changes", ".risks"] { expect not tab.overflows_horizontally(css(part)) }
  for box in tab.bounding_boxes(css(".changes p, .year-sheet td")) {
    expect box.x + box.width <= 718.5
  }
}

import csv
import test_tabs { BrowserTab, css, open_tab }
import ../helpers { give_year, on_table, pick_pin, put_off, set_budget, text_of }

with test_tabs

// The sums of money in some cells, as numbers.
fn amounts(tab: BrowserTab, selector: Str) -> List<Int> {
  tab.texts(css(selector))
    .map(text => text.replace("£", "").replace(",", "").to_int() else panic("{text} isn't a sum"))
}

test "a year lists its jobs with their shares of one scaffold" {
  tab = open_tab("/")
  give_year(tab, 110, 2027)
  give_year(tab, 112, 2027)
  give_year(tab, 89, 2027)
  give_year(tab, 130, 2028)
  tab.click("Program")

  // The porch has three bays to itself. The cross and the rose split five levels of two bays.
  expect text_of(tab, "#sheet-2027 .repair")
    == "Stone falling from the arch | Gable cross rocking in the wind | Rose window bowing inward"
  expect amounts(tab, "#sheet-2027 td:nth-child(4)") == [9600, 12_400, 34_000]
  expect amounts(tab, "#sheet-2027 td:nth-child(5)") == [3900, 11_200, 4000]
  expect amounts(tab, "#sheet-2027 td:nth-child(6)") == [13_500, 23_600, 38_000]
  expect text_of(tab, "#sheet-2027 .sum") == "£56,000 work + £19,100 scaffold = £75,100"
  expect text_of(tab, "#sheet-2027 .runs span")
    == "Bays 5–7, 2 levels | £3,900 | Bays 13–14, 8 levels | £15,200"
  expect text_of(tab, "#sheet-2027 .balance") == "£224,900 left"
  expect tab.count(css("#sheet-2027 .lift")) == 22 and tab.count(css("#sheet-2027 .pin")) == 3

  expect text_of(tab, "#sheet-2028 .sum") == "£21,875 work + £24,200 scaffold = £46,075"
  expect text_of(tab, "#sheet-2029 .nothing") == "No repair has been given this year yet."
  expect text_of(tab, ".totals dd") == "4 of 200 | £121,175 | £43,300 | £8,000"
}

test "a year's jobs can be sorted, but its list for deferral can't" {
  tab = open_tab("/")
  for number in [89, 110, 112] { give_year(tab, number, 2027) }
  set_budget(tab, 2027, "0")
  for order in ["89 | 112 | 110", "110 | 112 | 89"] {
    tab.click(css(".jobs th button", text: "Scaffold share"))
    expect text_of(tab, ".jobs td:first-child") == order
  }

  expect text_of(tab, ".deferral-list th") == "No. | Repair | Urgency | Saves"
  expect tab.count(css(".deferral-list th button")) == 0
}

// One job in each of the first four years, and two that share a scaffold in the last.
fn fill_every_year(tab: BrowserTab) {
  give_year(tab, 89, 2027)
  give_year(tab, 5, 2028)
  give_year(tab, 171, 2029)
  give_year(tab, 200, 2030)
  give_year(tab, 130, 2031)
  give_year(tab, 112, 2031)
}

test "every year has its sheet, and reaches the five-year totals" {
  tab = open_tab("/")
  fill_every_year(tab)
  tab.click("Program")

  expect tab.texts(css(".year-sheet .sum")) == [
    "£9,600 work + £3,900 scaffold = £13,500",
    "£12,430 work + £5,100 scaffold = £17,530",
    "£18,840 work + £1,300 scaffold = £20,140",
    "£16,640 work + £0 scaffold = £16,640",
    "£82,600 work + £24,200 scaffold = £106,800",
  ]
  expect text_of(tab, ".year-sheet .balance")
    == "£286,500 left | £152,470 left | £49,860 left | £53,360 left | £36,800 over"
  expect text_of(tab, ".runs span:first-child")
    == "Bays 5–7, 2 levels | Bay 1, 6 levels | Bay 19, 2 levels | Bays 13–14, 11 levels"
  expect [2027, 2028, 2029, 2030, 2031].map(year => tab.count(css("#sheet-{year} .pin")))
    == [1, 1, 1, 1, 2]
  expect text_of(tab, ".totals dd") == "6 of 200 | £174,610 | £34,500 | £8,000"
}

test "what's shown for a full program adds up, with more jobs in a year than a table's usual page" {
  tab = open_tab("/")
  set_budget(tab, 2027, "600000")
  tab.click("Decide")
  tab.click("Follow all suggestions")
  tab.click("See the program")

  expect tab.count(css("#sheet-2027 .repair")) > 25
  for year in 2027..=2031 {
    work = amounts(tab, "#sheet-{year} td:nth-child(4)").sum()
    access = amounts(tab, "#sheet-{year} td:nth-child(5)").sum()
    expect amounts(tab, "#sheet-{year} .runs span:last-child").sum() == access
    expect amounts(tab, "#sheet-{year} td:nth-child(6)").sum() == work + access
    expect amounts(tab, "#sheet-{year} .sum strong") == [work + access]
  }

  expect tab.count(css(".risks")) == 0

  // The five-year figures are those of the rows, here and at the end of the queue.
  jobs = tab.count(css(".year-sheet .repair"))
  cost = amounts(tab, ".year-sheet td:nth-child(6)").sum()
  expect text_of(tab, ".totals div:first-child dd") == "{jobs} of 200"
  expect amounts(tab, ".totals div:not(:first-child) dd")[..2]
    == [cost, amounts(tab, ".year-sheet td:nth-child(5)").sum()]
  saved = text_of(tab, ".totals .saved")
  tab.click("Decide")
  expect tab.texts(css(".finished p"))[0]
    == "The program has {jobs} repairs for £{cost.with_commas()}, and leaves {200 - jobs} deferred. Sharing scaffold saves {saved}."
}

test "the printed program has every job and total on the paper, and no controls" {
  set_time_limit(120s)

  tab = open_tab("/")
  tab.click("Follow all suggestions")
  tab.click("Program")
  figures = tab.texts(css(".year-sheet :is(td, .runs span)"))
  sums = [2027, 2028, 2029, 2030, 2031].map(
    year => "Total for {year}: {text_of(tab, "#sheet-{year} .sum")}"
  )
  expect tab.is_visible("Download CSV") and tab.is_visible("Register")

  // These are the widths of A4 inside its margins, upright and on its side.
  tab.set_printing(true)
  for width in [718, 1046] {
    tab.resize(width, 700)
    expect tab.texts(css(".year-sheet :is(td, .runs span)")) == figures
    expect tab.texts(css(".year-sheet .sum")) == sums
    expect not tab.is_visible("Download CSV") and not tab.is_visible("Register")

    // On a screen this part scrolls, and paper would get only what's in sight.
    sheet = tab.bounding_box(css(".screen"))
    for box in tab.bounding_boxes(css(".year-sheet :is(td, .sum, figure)")) {
      expect box.x >= 0.0 and box.x + box.width <= F64(width) + 0.5
      expect box.y + box.height <= sheet.y + sheet.height
    }
  }
}

test "pressing repairs are listed until they have a year that's in time" {
  tab = open_tab("/")
  give_year(tab, 110, 2027)
  give_year(tab, 5, 2028)
  put_off(tab, 112)
  give_year(tab, 130, 2029)
  tab.click("Program")

  expect text_of(tab, ".risks h3") == "13 pressing repairs aren't planned in time"
  expect tab.texts(css(".risks small")).filter(it => it != "Awaiting a verdict")
    == ["Cheap now, in 2029", "Planned for 2029"]

  tab.click(css(".risks button", text: "Rose window bowing inward"))
  expect on_table(tab) == "Rose window bowing inward"
}

test "a budget can be changed, but not to something that isn't one" {
  tab = open_tab("/")
  give_year(tab, 112, 2028)
  set_budget(tab, 2028, "45,000")
  expect text_of(tab, "#sheet-2028 .balance") == "£400 over"

  for mistake in ["-5", "lots", "", "1000000000"] {
    tab.type("Budget for 2028", mistake)
    tab.press("tab")
    expect text_of(tab, "#sheet-2028 .balance") == "£400 over"
  }

  tab.click("Undo")
  expect tab.value("Budget for 2028") == "170,000"
}

test "a year is marked as over on both screens at a pound over its budget, and not before" {
  (budget, marks) = each((55_600, 0), (55_599, 1))
  tab = open_tab("/")
  give_year(tab, 112, 2031)
  set_budget(tab, 2031, "{budget}")
  expect tab.count(css(".year-sheet .over")) == marks

  tab.click("Decide")
  expect text_of(tab, ".minute") == "The budget for 2031 is now £{budget.with_commas()}."
  expect tab.count(css(".years .over")) == marks
  pick_pin(tab, 112)
  expect text_of(tab, ".verdict[aria-current=true] .when") == "2031"
  expect text_of(tab, "#verdict-2031 .caution") == if marks == 0 { "Late" } else { "£1 over" }
}

test "with no money, only the dangers are planned, and the end says what's wrong" {
  tab = open_tab("/")
  for year in 2027..=2031 { set_budget(tab, year, "0") }
  tab.click("Decide")
  tab.click("Follow all suggestions")

  // The work is £88,500. The scaffold is £12,100, £15,300, £3,900, £15,200 and £6,000, less the
  // £1,300 for the two levels that the porch and the parapet share.
  expect tab.texts(css(".finished p"))[..3] == [
    "The program has 5 repairs for £139,700, and leaves 195 deferred. Sharing scaffold saves £1,300.",
    "10 pressing repairs aren't planned in time.",
    "1 year is over budget.",
  ]
}

test "the download has a row for each job, year by year" {
  tab = open_tab("/")
  tab.click("Program")
  expect tab.is_disabled("Download CSV")

  tab.click("Decide")
  give_year(tab, 5, 2028)
  give_year(tab, 110, 2027)
  give_year(tab, 112, 2027)
  tab.click("Program")
  tab.click("Download CSV")

  file = tab.downloads()[0]
  expect file.name == "repair-program.csv"
  expect file.text().lines()[1..] == [
    `2027,110,South transept,Gable cross rocking in the wind,Dangerous,"Bays 13–14, 8 levels",12400,11200,23600`,
    `2027,112,South transept,Rose window bowing inward,Urgent,"Bays 13–14, 5 levels",34000,4000,38000`,
    `2028,5,West tower,Crack widening in the stair turret,Urgent,"Bay 1, 6 levels",12430,5100,17530`,
  ]
}

test "every year reaches the download" {
  tab = open_tab("/")
  fill_every_year(tab)
  tab.click("Program")
  tab.click("Download CSV")

  rows = csv.rows(tab.downloads()[0].text(), ',')
  expect rows[1..].map(row => "{row[0]}: No. {row[1]}, {row[8]}") == [
    "2027: No. 89, 13500", "2028: No. 5, 17530", "2029: No. 171, 20140", "2030: No. 200, 16640",
    "2031: No. 112, 51600", "2031: No. 130, 55200",
  ]
}

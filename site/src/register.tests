import test_tabs { BrowserTab, css, open_tab }
import ./helpers { give_year, on_table, search, text_of }

with test_tabs

// Reads these cells from each page of the table in turn, and stops on the last.
fn on_every_page(tab: BrowserTab, selector: Str) -> List<Text> {
  var cells = tab.texts(css(selector))
  while tab.is_visible("Next page") and tab.is_enabled("Next page") {
    tab.click("Next page")
    cells += tab.texts(css(selector))
  }

  cells
}

fn numbers_found(tab: BrowserTab, words: Str) -> List<Text> {
  search(tab, words)
  on_every_page(tab, "tbody tr:has(.repair) td:first-child")
}

test "a defect can be looked up, decided, and found again with its verdict" {
  tab = open_tab("/")
  tab.click("Register")
  search(tab, "rose window")
  expect text_of(tab, "tbody td")
    == "112 | Rose window bowing inward | South transept | 19 m | Urgent | +10% a year | £34,000 | £8,000 | Awaiting a verdict"

  tab.click("Rose window bowing inward")
  expect on_table(tab) == "Rose window bowing inward" and tab.is_focused(css("#case"))
  tab.click(css("#verdict-2028"))
  tab.click("Register")
  expect text_of(tab, "tbody td:last-child") == "Planned for 2028"
}

test "worsening is found as it's shown, and not by the survey's word for it" {
  tab = open_tab("/")
  tab.click("Register")
  found = numbers_found(tab, "25%")
  expect found.size == 37 and found.has("9") and found.has("110")
  expect numbers_found(tab, "rapid").is_empty()
}

test "a search finds just the rows that show its word, whatever the survey calls things" {
  set_time_limit(120s)

  tab = open_tab("/")
  give_year(tab, 110, 2027)
  tab.click("Register")

  // The search leaves out the height and the two prices.
  cells = on_every_page(tab, "tbody td:not(:nth-child(4), :nth-child(7), :nth-child(8))")
  rows = cells.chunks(6).map(row => (Text(row[0]), row.join(" ").lower_ascii()))
  expect rows.size == 200

  // It tries each word of the columns that have few values, and the code's own name for each value.
  var words = Set<Text>.of(Urgency.all.map(it => it.name) + Worsening.all.map(it => it.name))
  for part in Part.all { words.add(part.name) }
  for row in cells.chunks(6) {
    for word in row[2..].join(" ").lower_ascii().words() { words.add(word) }
  }

  for word in words {
    showing = rows.filter(row => row.1.contains(word)).map(row => row.0)
    expect (word, numbers_found(tab, word)) == (word, showing)
  }
}

test "sorting by urgency puts the dangers first" {
  tab = open_tab("/")
  tab.click("Register")
  tab.click(css("th button", text: "Urgency"))
  expect tab.texts(css("tbody .urgency"))[4..6] == ["Dangerous", "Urgent"]
}

test "sorting by worsening goes by the rate, and not by its spelling" {
  tab = open_tab("/")
  tab.click("Register")
  tab.click(css("th button", text: "Worsening"))
  rates = Set.of(on_every_page(tab, "tbody td:nth-child(6)"))
  expect rates.keys() == ["Stable", "+4% a year", "+10% a year", "+25% a year"]
}

test "a repair that has left the queue can be reached and changed with the keyboard alone" {
  tab = open_tab("/")
  tab.press("1")
  tab.press_in("Decide", "right")
  search(tab, "gable cross")
  tab.press_in("Gable cross rocking in the wind", "enter")

  // Tab goes through the years, and draws each one's scaffold as pointing at it would.
  for _ in 0..2 { tab.press("tab") }
  expect text_of(tab, ".caption > *") == "2028 | No scaffold"
  for _ in 0..5 { tab.press("tab") }
  tab.press("enter")
  expect text_of(tab, ".minute") == "No. 110 is back in the queue."
}

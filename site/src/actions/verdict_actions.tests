import test_tabs { css, open_tab }
import ../helpers {
  add_finial, give_year, on_table, pick_pin, pin, put_off, spent_in, suggested, text_of, to_decide,
}

with test_tabs

test "new scaffold brings back the deferred repairs beside it, straight after the dangers" {
  tab = open_tab("/")
  expect to_decide(tab) == "167 to decide" and tab.count(css(".pin .deferred")) == 33

  // The coping is under the cross's scaffold, and the netting is one level above it.
  give_year(tab, 110, 2027)
  expect text_of(tab, ".minute")
    == "No. 110 goes in 2027, and adds £27,600. Its scaffold brings back 2 deferred repairs."
  expect text_of(tab, ".agenda header > :not(button)") == "168 to decide | 2 brought back"
  expect tab.texts(css(".agenda .title"))[4..6] == ["Torn bird netting", "Shifted coping"]
  expect text_of(tab, ".agenda li .returned") == "Cheap in 2027 | Cheap in 2027"
  expect tab.count(css(".pin .halo")) == 2

  tab.click(css(".agenda li:nth-child(5) button"))
  expect tab.is_visible("Deferred, but new scaffold makes it cheap in 2027.")
  expect text_of(tab, ".suggested .split-up") == "£1,600 work + £1,400 scaffold"

  tab.click(css("#verdict-defer"))
  expect text_of(tab, ".agenda .tally") == "1 brought back"

  // The coping has come back already, so it isn't counted again.
  give_year(tab, 112, 2027)
  expect text_of(tab, ".minute") == "No. 112 goes in 2027, and adds £34,000."
}

test "a repair that the committee defers comes back too, and goes if the scaffold does" {
  tab = open_tab("/")
  put_off(tab, 112)
  expect tab.count(css(".pin[data-number='112'] .deferred")) == 1

  give_year(tab, 130, 2028)
  expect tab.name_of(pin(112))
    == "No. 112, Rose window bowing inward. Urgent, 19 m up, +10% a year. Cheap now, in 2028."

  pick_pin(tab, 130)
  tab.click("Put it back in the queue")
  expect tab.name_of(pin(112)).ends_with("Deferred.") and spent_in(tab, 2028) == "0 jobs, £0"
}

test "a repair that was deferred beside one scaffold comes back when another replaces it" {
  tab = open_tab("/")
  give_year(tab, 110, 2027)
  put_off(tab, 111)
  pick_pin(tab, 110)
  tab.click("Put it back in the queue")

  // The coping's scaffold costs £12,600 again, until the bell frame's makes it free.
  give_year(tab, 130, 2027)
  expect tab.name_of(pin(111)).ends_with("Cheap now, in 2027.")
  expect text_of(tab, ".minute").ends_with("brings back 5 deferred repairs.")

  tab.click("Undo")
  expect tab.name_of(pin(111)).ends_with("Deferred.")
  expect on_table(tab) == "Water getting into the bell frame"
}

test "a repair that came back is deferred again once only the scaffold that it turned down is left" {
  tab = open_tab("/")
  give_year(tab, 110, 2027)
  put_off(tab, 133)
  give_year(tab, 130, 2027)
  expect tab.name_of(pin(133)).ends_with("Cheap now, in 2027.")

  pick_pin(tab, 130)
  tab.click("Put it back in the queue")
  expect tab.name_of(pin(133)).ends_with("Deferred.")
  expect to_decide(tab) == "167 to decide"
}

test "the last year's scaffold brings repairs back too, and the first year that's cheap is named" {
  tab = open_tab("/")

  // The bell frame's scaffold reaches the coping and the netting, and nearly three repairs above.
  give_year(tab, 130, 2031)
  expect tab.name_of(pin(111)).ends_with("Cheap now, in 2031.")
  expect tab.texts(css(".agenda li .returned")) == List.filled(5, "Cheap in 2031")

  // Picking one of them draws the scaffold that it would use.
  tab.click(css("#year-2028"))
  pick_pin(tab, 111)
  expect tab.is_visible("Deferred, but new scaffold makes it cheap in 2031.")
  expect text_of(tab, ".caption strong") == "2031"

  // The cross's is lower, and makes only the coping and the netting cheap.
  give_year(tab, 110, 2027)
  expect tab.name_of(pin(111)).ends_with("Cheap now, in 2027.")
  expect text_of(tab, ".agenda li .returned")
    == "Cheap in 2031 | Cheap in 2031 | Cheap in 2027 | Cheap in 2027 | Cheap in 2031"
}

test "an added defect's scaffold brings repairs back, and one that's deferred beside it stays away" {
  tab = open_tab("/")
  add_finial(tab)
  give_year(tab, 201, 2027)
  expect text_of(tab, ".minute")
    == "No. 201 goes in 2027, and adds £17,200. Its scaffold brings back 2 deferred repairs."
  expect [111, 133].all(number => tab.name_of(pin(number)).ends_with("Cheap now, in 2027."))
  expect to_decide(tab) == "169 to decide"

  put_off(tab, 111)
  expect tab.name_of(pin(111)).ends_with("Deferred.") and to_decide(tab) == "168 to decide"
}

test "a danger is only put off after a warning" {
  set_time_limit(120s)

  tab = open_tab("/")
  tab.click(css("#verdict-defer"))
  tab.click("Cancel")
  tab.click(css("#verdict-2028"))
  tab.press("escape")
  expect on_table(tab) == "Gable cross rocking in the wind" and tab.is_disabled("Undo")

  tab.click(css("#verdict-2028"))
  tab.click("Leave it until 2028")
  expect spent_in(tab, 2028) == "1 job, £30,700"

  put_off(tab, 110)
  tab.click("Defer it anyway")
  pick_pin(tab, 110)
  expect text_of(tab, "[aria-current=true] .when") == "Defer"
  expect suggested(tab) == "2027 | £27,600"
}

test "a verdict that's given again isn't said to add anything" {
  tab = open_tab("/")
  give_year(tab, 112, 2028)
  give_year(tab, 112, 2028)
  expect text_of(tab, ".minute") == "No. 112 stays in 2028."
}

// The first sum of money in some text, or 0 if it has none.
fn pounds_in(text: Str) -> Int {
  (_, some(rest)) = text.cut_text("£") else return 0
  rest.cut('.').0.replace(",", "").to_int() else panic("{text} has no sum")
}

test "what a verdict is said to add is what its year rises by, whatever the repair had before" {
  set_time_limit(120s)

  earlier_key = each("none", "d", "1", "2")
  year = each(2027, 2028)
  tab = open_tab("/")
  tab.press("1")
  pick_pin(tab, 112)
  if earlier_key != "none" { tab.press(earlier_key) }

  before = pounds_in(spent_in(tab, year))
  give_year(tab, 112, year)
  expect pounds_in(text_of(tab, ".minute")) == pounds_in(spent_in(tab, year)) - before
}

test "following all the suggestions empties the queue, as one step" {
  tab = open_tab("/")
  tab.click("Follow all suggestions")
  expect tab.count(css(".agenda")) == 0 and tab.count(css(".years .over")) == 0
  expect tab.count(css(".pin .dangerous")) == 0 and tab.count(css(".pin .urgent")) == 0

  tab.click("Undo")
  expect to_decide(tab) == "167 to decide"
}

test "following all the suggestions gives the same plan as taking them one by one" {
  set_time_limit(300s)

  at_once = open_tab("/")
  at_once.click("Follow all suggestions")

  by_hand = open_tab("/", browser: "another")
  while by_hand.count(css(".agenda")) > 0 { by_hand.press("s") }
  expect at_once.stored(:local, "plan") is some(plan) and by_hand.stored(:local, "plan") == plan
}

test "a yes to the warning is for the danger that it named, whatever another tab did meanwhile" {
  first = open_tab("/")
  second = open_tab("/")
  first.click(css("#verdict-2028"))
  give_year(second, 110, 2027)
  give_year(second, 112, 2027)
  first.click("Leave it until 2028")

  for tab in [first, second] {
    expect (spent_in(tab, 2027), spent_in(tab, 2028)) == ("1 job, £42,000", "1 job, £30,700")
    expect on_table(tab) == "Stone falling from the arch"
  }
}

import ./rules/examples { example }

test "a late suggestion names the year that was missed, and then the one to use" {
  expect reason_for(:late(2030), example(1, urgency: :urgent))
    == "There's no money to spare by 2028, and 2030 is the first year that has any."
}

test "a deferral says whether the money is missing or just kept back" {
  expect reason_for(:no_money, example(1)).starts_with("No year has enough left")
  expect reason_for(:money_is_needed, example(1)).starts_with("Defer it. The money is needed")
}

test balance {
  1000, 999  => "£1 left"
  1000, 1000 => "£0 left"
  1000, 1001 => "£1 over"
}

import ./examples { example }

test "a defect needs each bay that it touches" {
  expect example(1, from: 5, to: 10).reach() == Reach { first: 1, last: 1, level: 3 }
  expect example(1, from: 4, to: 11).reach() == Reach { first: 0, last: 2, level: 3 }
}

test "low work needs no scaffold, and the rest needs a level at or above it" {
  heights: List<Height> = [0, 2, 3, 4, 5, 64]
  expect heights.map(height => example(1, height: height).reach().level) == [0, 0, 1, 1, 2, 16]
}

test "each year of waiting adds the same share of the estimate" {
  leak = example(1, worsening: :rapid, estimate: 1000)
  expect [leak.work_in(2027), leak.work_in(2028), leak.work_in(2031)] == [1000, 1250, 2000]
  expect example(1, worsening: :steady).work_in(2029) == 1200
  expect example(1, worsening: :slow, estimate: 990).work_in(2028) == 1029
  expect example(1, worsening: :stable).work_in(2031) == 1000
}

test "a danger is due at once, an urgent repair in a year, and the rest by the next survey" {
  expect Urgency.all.map(urgency => urgency.due) == [2027, 2028, 2031, 2031]
}

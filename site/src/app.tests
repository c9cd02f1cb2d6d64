import test_tabs { css, open_tab }

with test_tabs

test "each defect is pinned at its place and height, in the shape of its urgency" {
  tab = open_tab("/")
  expect tab.count(css(".pin")) == 200
  expect tab.count(css(".pin .dangerous")) == 5

  // The gable cross is from 62 m to 68 m along the wall, and 32 m up.
  expect tab.attribute(css(".pin[data-number='110']"), "transform") == "translate(650 -320)"
  expect tab.attribute(css(".pin[data-number='110'] .streak"), "d") == "M-3 0 L0 27 L3 0 Z"
}

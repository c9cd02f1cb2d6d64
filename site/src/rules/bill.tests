import ./examples { example }

test "a bill has that year's prices, and one scaffold" {
  leak = example(1, from: 0, to: 10, worsening: :rapid, estimate: 4000)
  joints = example(2, from: 5, to: 10, height: 8)
  bill = Bill(2029, [leak, joints])

  expect bill.lines.map(line => (line.work, line.access)) == [(6000, 3550), (1000, 650)]
  expect (bill.work, bill.access, bill.total) == (7000, 4200, 11_200)
  expect bill.saved_by_sharing() == 1300
}

test "a year with no jobs costs nothing" { expect Bill(2027, []).total == 0 }

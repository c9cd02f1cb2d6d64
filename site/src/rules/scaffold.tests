test "a bay's price includes every level beneath its top" {
  expect bay_price(0) == 0
  expect bay_price(1) == 600
  expect bay_price(3) == 600 + 700 + 800
  expect bay_price(16) == 21_600
}

test "two jobs in the same place pay for one scaffold" {
  reach = Reach { first: 4, last: 5, level: 3 }
  expect Scaffold.for_jobs([reach]).price() == 4200
  expect Scaffold.for_jobs([reach, reach]).price() == 4200
}

test "a neighbor pays only for the levels that are missing" {
  scaffold = Scaffold.for_jobs([Reach { first: 4, last: 5, level: 3 }])
  expect scaffold.extra_for(Reach { first: 5, last: 5, level: 2 }) == 0
  expect scaffold.extra_for(Reach { first: 5, last: 5, level: 4 }) == 900
  expect scaffold.extra_for(Reach { first: 5, last: 6, level: 4 }) == 900 + 3000
  expect scaffold.extra_for(Reach { first: 9, last: 9, level: 0 }) == 0
}

test "the price is that of each level that any job needs, counted once" (reaches: List<Reach>) {
  var expected = 0
  for bay in 0..bay_count {
    for level in 1..=top_level {
      if reaches.any(it => it.first <= bay <= it.last and level <= it.level) {
        expected += 500 + 100 * level
      }
    }
  }

  expect Scaffold.for_jobs(reaches).price() == expected
}

test "runs break at a gap or a change of height, and reach both ends of the wall" {
  jobs = [
    Reach { first: 23, last: 23, level: 16 },
    Reach { first: 0, last: 1, level: 2 },
    Reach { first: 2, last: 4, level: 2 },
    Reach { first: 4, last: 4, level: 5 },
    Reach { first: 6, last: 6, level: 5 },
  ]
  expect Scaffold.for_jobs(jobs).runs().map(run => (run.first, run.last, run.level))
    == [(0, 3, 2), (4, 4, 5), (6, 6, 5), (23, 23, 16)]
}

test "a scaffold's runs rebuild it, with no bay in two of them" (reaches: List<Reach>) {
  scaffold = Scaffold.for_jobs(reaches)
  expect Scaffold.for_jobs(scaffold.runs()) == scaffold
  expect scaffold.runs().sum(run => run.price_alone()) == scaffold.price()
}

test "a level is split between the jobs that need it, and no others" {
  tall = Reach { first: 0, last: 1, level: 3 }
  short = Reach { first: 1, last: 2, level: 1 }
  on_the_ground = Reach { first: 1, last: 1, level: 0 }

  // Only the first level of bay 1 is shared, and it costs £600.
  expect access_shares([tall, short, on_the_ground]) == [4200 - 300, 1200 - 300, 0]
}

test "odd pounds go to the later jobs" {
  reach = Reach { first: 0, last: 0, level: 1 }
  expect access_shares(List.filled(7, reach)) == [85, 85, 86, 86, 86, 86, 86]
}

test "a year with no jobs has no shares" { expect access_shares([]).is_empty() }

test "each share is within a pound a level of an even split" (reaches: List<Reach>) {
  shares = access_shares(reaches)
  for job, reach in reaches {
    var least = 0, most = 0
    for bay in reach.first..=reach.last {
      for level in 1..=reach.level {
        payers = reaches.count(it => it.first <= bay <= it.last and level <= it.level)
        least += (500 + 100 * level) / payers
        most += (500 + 100 * level).ceil_div(payers)
      }
    }

    expect least <= shares[job] <= most
  }
}

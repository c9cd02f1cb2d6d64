// Divides the price of a year's scaffold among its jobs. Each level of each bay is split evenly
// between the jobs that need it, so a job never pays toward a level that's above or beside it.
import ./scaffold { Bay, Level, Reach, Scaffold, bay_count, bay_price, bays_before, level_price }

// Returns what each job pays, in the order that they were given.
pub fn access_shares(reaches: [Reach]) -> List<Int> {
  claim result.size == reaches.size

  // Not a pound is lost or charged twice.
  claim result.sum() == Scaffold.for_jobs(reaches).price()

  // Sharing leaves no job worse off than it would be alone.
  claim every job in 0..reaches.size { 0 <= result[job] <= reaches[job].price_alone() }

  scaffold = Scaffold.for_jobs(reaches)
  var shares = List.filled(reaches.size, 0)
  for bay in 0..bay_count {
    invariant shares.sum() == scaffold.heights[..bay].sum(bay_price)
    invariant every job in 0..reaches.size {
      0 <= shares[job] <= bays_before(reaches[job], bay) * bay_price(reaches[job].level)
    }

    share_bay(edit shares, reaches, bay, scaffold.heights[bay])
  }

  shares
}

fn share_bay(edit shares: List<Int>, reaches: [Reach], bay: Bay, height: Level) {
  proved require shares.size == reaches.size
  proved require height == 0 or reaches.any(reach => reach.needs(bay, height))
  claim shares.size == reaches.size and shares.sum() == old shares.sum() + bay_price(height)
  claim every job in 0..reaches.size {
    0 <= shares[job] - (old shares)[job] <= price_below(reaches[job], bay, height)
  }

  spec before = shares
  for beneath in 0..height {
    // The levels beneath this one have been paid for in full.
    invariant shares.size == reaches.size and shares.sum() == before.sum() + bay_price(beneath)

    share_level(edit shares, reaches, bay, beneath + 1)
  }
}

// The full price of the levels that a job needs in this bay, up to this height.
spec fn price_below(reach: Reach, bay: Bay, height: Level) -> Int {
  if reach.first <= bay <= reach.last { bay_price(min(height, reach.level)) } else { 0 }
}

// Where the price doesn't divide evenly, the later jobs each pay a pound more.
fn share_level(edit shares: List<Int>, reaches: [Reach], bay: Bay, level: Level) {
  proved require shares.size == reaches.size
  proved require reaches.any(reach => reach.needs(bay, level))
  claim shares.size == reaches.size and shares.sum() == old shares.sum() + level_price(level)
  claim every job in 0..reaches.size {
    0 <= shares[job] - (old shares)[job] <= level_price(level)
      and (reaches[job].needs(bay, level) or shares[job] == (old shares)[job])
  }

  spec before = shares
  var unpaid = level_price(level)
  var payers = reaches.count(reach => reach.needs(bay, level))
  for job, reach in reaches {
    invariant 0 <= unpaid <= level_price(level) and (payers > 0 or unpaid == 0)
    invariant shares.sum() + unpaid == before.sum() + level_price(level)

    if not reach.needs(bay, level) { continue }
    part = unpaid / payers
    shares[job] += part
    unpaid -= part
    payers -= 1
  }
}

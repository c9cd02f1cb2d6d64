// What a change to the survey does to the plan.
import ./defect { Defect }
import ./plan { Plan }

pub fn strike_out(edit plan: Plan, number: Int) {
  plan.revisions.strike_out(number)
  plan.reopen(number)
}

// It lost its verdict when it was struck out, so it comes back awaiting one.
pub fn restore(edit plan: Plan, number: Int) { plan.revisions.restore(number) }

// The numbers of the defects that only one of two surveys has, or that they describe differently.
pub fn differing(one: [Defect], other: [Defect]) -> List<Int> {
  unmatched = one.filter(it => not other.has(it)) + other.filter(it => not one.has(it))
  Set.of(unmatched.map(it => it.number)).keys()
}

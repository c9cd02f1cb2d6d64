// How the committee's survey differs from the surveyor's. Wherever a function takes `surveyed`,
// that's the surveyor's own list, which never changes.
import json { Json }
import ./defect { Defect }

pub const first_added_number = 201
pub const last_number = 300

// `amended` has surveyed defects only, since one that was added is amended in its own list. A
// defect that's struck out stays where it is, so its number is never given again.
pub type Revisions {
  pub readonly amended: Map<Int, Defect> = Map(),
  pub readonly added: List<Defect> = [],
  pub readonly struck_out: Set<Int> = Set(),
}
  claim every number, defect in @amended { defect.number == number }
  claim every at, defect in @added { defect.number == first_added_number + at }
  claim first_added_number + @added.size <= last_number + 1

pub Revisions is Json

pub fn Revisions.new() -> Revisions { Revisions {} }

// Every defect that has a number, as it's now described, even if it's struck out.
pub fn Revisions.register(self, surveyed: [Defect]) -> List<Defect> {
  surveyed.map(it => @amended.get(it.number) else it) + @added
}

// The survey as it now stands, which is what all the other rules are given.
pub fn Revisions.survey(self, surveyed: [Defect]) -> List<Defect> {
  @register(surveyed).filter(it => not @struck_out.has(it.number))
}

// It's none once the last has been given.
pub fn Revisions.next_number(self) -> Int? {
  number = first_added_number + @added.size
  if number <= last_number { number } else { none }
}

// Gives the defect the next number, whichever it had, and returns that.
pub fn Revisions.add(edit self, defect: Defect) -> Int? {
  number = try @next_number()
  @added.push(Defect { ..defect, number })
  number
}

// Puts this in the place of the defect that has its number.
pub fn Revisions.amend(edit self, surveyed: [Defect], defect: Defect) {
  if defect.number >= first_added_number {
    @added[defect.number - first_added_number] = defect
  } else if surveyed.has(defect) {
    _ = @amended.swap_remove(defect.number)
  } else {
    @amended[defect.number] = defect
  }
}

pub fn Revisions.strike_out(edit self, number: Int) { @struck_out.add(number) }

pub fn Revisions.restore(edit self, number: Int) { _ = @struck_out.swap_remove(number) }

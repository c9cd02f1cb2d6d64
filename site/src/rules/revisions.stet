// A revision is a defect that the committee has added, amended or struck out. This file keeps and
// lists them, and revise_plan.stet has what each does to the verdicts. Wherever a function takes
// `surveyed`, that's the surveyor's own list, which never changes.
import json { Json }
import ./defect { Defect, are_numbered_apart }

pub const first_added_number = 201
pub const last_number = 300

// `amended` has surveyed defects only, since one that was added is amended in its own list. A
// defect that's struck out stays where it is, so its number is never given again.
pub type Revisions {
  pub readonly amended: Map<Int, Defect> = Map(),
  pub readonly added: List<Defect> = [],
  pub readonly struck_out: Set<Int> = Set(),
}
  claim every number, defect in @amended { defect.number == number }
  claim every at, defect in @added { defect.number == first_added_number + at }
  claim first_added_number + @added.size <= last_number + 1

pub Revisions is Json

pub fn Revisions.new() -> Revisions { Revisions {} }

// No two of the surveyor's defects share a number, and none has one that's kept for additions.
pub spec fn is_well_numbered(surveyed: [Defect]) -> Bool {
  are_numbered_apart(surveyed) and surveyed.all(it => it.number < first_added_number)
}

// The same defects in the same order, with this one in the place of any that has its number.
pub spec fn replacing(defects: [Defect], new: Defect) -> [Defect] {
  defects.map(it => if it.number == new.number { new } else { it })
}

// Every defect that has a number, as it's now described, even if it's struck out.
pub fn Revisions.register(self, surveyed: [Defect]) -> List<Defect> {
  claim if is_well_numbered(surveyed) { are_numbered_apart(result) }
  claim result.size == surveyed.size + @added.size
  claim every at, it in result {
    it
      == if at < surveyed.size {
        @amended.get(surveyed[at].number) else surveyed[at]
      } else {
        @added[at - surveyed.size]
      }
  }

  surveyed.map(it => @amended.get(it.number) else it) + @added
}

// The survey as it now stands, which is what all the other rules are given.
pub fn Revisions.survey(self, surveyed: [Defect]) -> List<Defect> {
  claim if is_well_numbered(surveyed) { are_numbered_apart(result) }
  claim identical(result, @register(surveyed).filter(it => not @struck_out.has(it.number)))

  @register(surveyed).filter(it => not @struck_out.has(it.number))
}

// Where a defect's description comes from. An amended one has the surveyor's too.
pub type Origin = surveyed | added | amended(as_surveyed: Defect)

// `defect` is as it's now described.
pub data Revision { defect: Defect, origin: Origin, is_struck_out: Bool }

pub fn Revisions.list(self, surveyed: [Defect]) -> List<Revision> {
  proved require is_well_numbered(surveyed)
  claim result.map(revision => revision.defect)
    == @register(surveyed).filter(it => @struck_out.has(it.number) or not surveyed.has(it))

  var found = List<Revision>()
  for at, defect in @register(surveyed) {
    origin: Origin = match surveyed.get(at) {
      none => :added
      some(as_surveyed) => if defect == as_surveyed { :surveyed } else { :amended(as_surveyed) }
    }

    is_struck_out = @struck_out.has(defect.number)
    if is_struck_out or origin != :surveyed {
      found.push(Revision { defect, origin, is_struck_out })
    }
  }

  found
}

// It's none once the last has been given.
pub fn Revisions.next_number(self) -> Int? {
  number = first_added_number + @added.size
  if number <= last_number { number } else { none }
}

// Gives the defect the next number, whichever it had, and returns that.
pub fn Revisions.add(edit self, defect: Defect) -> Int? {
  claim if old @added.size < 100 { result == 201 + old @added.size } else { result is none }
  claim if result is some(given) {
    @added == old @added + [Defect { ..defect, number: given }]
  } else {
    identical(@added, old @added)
  }

  claim identical(@amended, old @amended) and identical(@struck_out, old @struck_out)

  number = try @next_number()
  @added.push(Defect { ..defect, number })
  number
}

// Puts this in the place of the defect that has its number.
pub fn Revisions.amend(edit self, surveyed: [Defect], defect: Defect) {
  proved require is_well_numbered(surveyed)
  proved require @register(surveyed).any(it => it.number == defect.number)
  claim identical(@register(surveyed), replacing((old self).register(surveyed), defect))
  claim identical(@survey(surveyed), replacing((old self).survey(surveyed), defect))
  claim if surveyed.has(defect) { not @amended.has(defect.number) }

  spec before = @register(surveyed)
  if defect.number >= first_added_number {
    @added[defect.number - first_added_number] = defect
  } else if surveyed.has(defect) {
    _ = @amended.swap_remove(defect.number)
  } else {
    @amended[defect.number] = defect
  }

  prove every at, it in @register(surveyed) {
    it == if before[at].number == defect.number { defect } else { before[at] }
  }

  proof replacing_keeps_strikes(before, defect, @struck_out)
}

proof fn replacing_keeps_strikes(defects: [Defect], new: Defect, struck_out: Set<Int>) {
  claim identical(
    replacing(defects, new).filter(it => not struck_out.has(it.number)),
    replacing(defects.filter(it => not struck_out.has(it.number)), new),
  )

  if defects.size > 0 {
    replacing_keeps_strikes(defects[..defects.size - 1], new, struck_out)
  }
}

pub fn Revisions.strike_out(edit self, number: Int) { @struck_out.add(number) }

pub fn Revisions.restore(edit self, number: Int) { _ = @struck_out.swap_remove(number) }

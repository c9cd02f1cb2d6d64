// The record of what the committee has changed since the survey.
import ./defect { Defect }
import ./revisions { Revisions, is_well_numbered }

pub type Kind = struck_out | added | amended(as_surveyed: Defect)

// `defect` is as it's now described.
pub data Change { defect: Defect, kind: Kind }

pub fn changes(surveyed: [Defect], revisions: Revisions) -> List<Change> {
  proved require is_well_numbered(surveyed)
  spec register = revisions.register(surveyed)
  claim result.map(change => change.defect)
    == register.filter(it => revisions.struck_out.has(it.number) or not surveyed.has(it))

  var found = List<Change>()
  for at, defect in revisions.register(surveyed) {
    if revisions.struck_out.has(defect.number) {
      found.push(Change { defect, kind: :struck_out })
    } else if at >= surveyed.size {
      found.push(Change { defect, kind: :added })
    } else if defect != surveyed[at] {
      found.push(Change { defect, kind: :amended(surveyed[at]) })
    }
  }

  found
}

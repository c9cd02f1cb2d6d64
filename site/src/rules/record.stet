// The record of what the committee has changed since the survey.
import ./defect { Defect }
import ./revisions { Revisions }

pub type Kind = struck_out | added | amended(as_surveyed: Defect)

// `defect` is as it's now described.
pub data Change { defect: Defect, kind: Kind }

pub fn changes(surveyed: [Defect], revisions: Revisions) -> List<Change> {
  var found = List<Change>()
  for at, defect in revisions.register(surveyed) {
    if revisions.struck_out.has(defect.number) {
      found.push(Change { defect, kind: :struck_out })
    } else if at >= surveyed.size {
      found.push(Change { defect, kind: :added })
    } else if defect != surveyed[at] {
      found.push(Change { defect, kind: :amended(surveyed[at]) })
    }
  }

  found
}

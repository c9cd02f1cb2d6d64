// The survey of Wendmouth Cathedral's south side. Both are made up.
import csv
import ./rules/defect { Defect, are_numbered_apart }
import ./rules/plan { Plan }
import ./rules/revise_plan
import ./rules/revisions { Revision }

const survey_file: [u8] = embed "survey.csv"

// This is read when the page is built, so a bad row stops the build. It's private, since a plan
// that was priced from it would miss the committee's revisions.
const surveyed: List<Defect> = read_survey()

fn read_survey() -> List<Defect> {
  text = survey_file.utf8() else panic("survey.csv isn't UTF-8")
  csv.decode<Defect>(text, ',') catch e { panic("survey.csv can't be read: {e}") }
}

// The defects with the committee's changes, and without those that it has struck out.
pub fn revised_by(plan: Plan) -> List<Defect> {
  claim are_numbered_apart(result)

  plan.revisions.survey(surveyed)
}

// The same, with those that are struck out too.
pub fn register_of(plan: Plan) -> List<Defect> { plan.revisions.register(surveyed) }

pub fn revisions_in(plan: Plan) -> List<Revision> { plan.revisions.list(surveyed) }

pub fn amend(edit plan: Plan, amended: Defect) { revise_plan.amend(surveyed, edit plan, amended) }

// The plan that the committee inherits. Its predecessors deferred the lesser repairs whose scaffold
// would have cost more than four times the work.
pub const opening_plan: Plan = inherited_plan()

fn inherited_plan() -> Plan {
  var plan = Plan([300_000, 170_000, 70_000, 70_000, 70_000])
  for defect in surveyed {
    if not defect.is_pressing() and defect.reach().price_alone() > 4 * defect.estimate {
      plan.defer(surveyed, defect)
    }
  }

  plan
}

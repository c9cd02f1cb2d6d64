// "Changes since the survey": the defects that have been added, amended or struck out.
import ../form/draft { Field }
import ../rules/defect { Defect }
import ../rules/revisions { Revision }
import ../wording { pounds }

pub view RevisionList(revisions: List<Revision>) {
  <section class="changes">
    <h3>"Changes since the survey"</h3>
    <ul>
      for revision in revisions key revision.defect.number {
        defect = revision.defect
        <li>
          <p class="which">"No. {defect.number}, {defect.title}"</p>
          if revision.is_struck_out {
            <strong>"Struck out"</strong>
          } else {
            <strong>{wording.mark_of(revision.origin)}</strong>
            if revision.origin is :amended(as_surveyed) {
              <Differences as_surveyed={as_surveyed} now={defect}/>
            }
          }
        </li>
      }
    </ul>
  </section>
}

view Differences(as_surveyed: Defect, now: Defect) {
  <div class="differences">
    for field in Field.all {
      (before, after) = (value_of(as_surveyed, field), value_of(now, field))
      if before != after { <p>"{field.label} was {before}, now {after}"</p> }
    }
  </div>
}

fn value_of(defect: Defect, field: Field) -> Text {
  match field {
    :title => "“{defect.title}”"
    :remedy => if defect.remedy.is_empty() { "none" } else { "“{defect.remedy}”" }
    :part => defect.part.label
    :from => "{defect.from} m"
    :to => "{defect.to} m"
    :height => "{defect.height} m"
    :urgency => defect.urgency.label
    :worsening => wording.rate_of(defect.worsening)
    :estimate => pounds(defect.estimate)
  }
}

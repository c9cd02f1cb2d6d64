// Takes the place of the repair on the table, once there's none.
import ../committee
import ../rules/queue { at_risk }
import ../screens
import ../wording { pounds }

pub view Finished() {
  totals = committee.totals
  risks = at_risk(committee.entries).size
  overspent = totals.years_over_budget

  <article class="finished">
    <h2>"Every defect has a verdict"</h2>
    <p>
      "The program has {totals.repairs.with_noun("repair", "repairs")} for {pounds(totals.cost)}, "
      "and leaves {committee.entries.size - totals.repairs} deferred. "
      "Sharing scaffold saves {pounds(totals.saved)}."
    </p>
    if risks > 0 { <p class="caution">"{wording.risks(risks)}."</p> }
    if overspent > 0 {
      <p class="caution">"{overspent.with_noun("year is", "years are")} over budget."</p>
    }
    <button class="primary" on.click={screens.show(:program)}>"See the program"</button>
    <p class="muted">"To change a verdict, pick its pin on the drawing."</p>
  </article>
}

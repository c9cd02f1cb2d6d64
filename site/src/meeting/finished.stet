// Takes the place of the repair on the table, once there's none.
import ../committee
import ../rules/queue { at_risk }
import ../screens
import ../wording { pounds }

pub view Finished() {
  bills = committee.bills
  planned = bills.sum(bill => bill.lines.size)
  risks = at_risk(committee.entries).size
  overspent = bills.count(bill => bill.total > committee.plan.budget(bill.year))

  <article class="finished">
    <h2>"Every defect has a verdict"</h2>
    <p>
      "The program has {planned.with_noun("repair", "repairs")} for {pounds(bills.sum(bill => bill.total))}, "
      "and leaves {committee.entries.size - planned} deferred. "
      "Sharing scaffold saves {pounds(bills.sum(bill => bill.saved_by_sharing()))}."
    </p>
    if risks > 0 { <p class="caution">"{wording.risks(risks)}."</p> }
    if overspent > 0 {
      <p class="caution">"{overspent.with_noun("year is", "years are")} over budget."</p>
    }
    <button class="primary" on.click={screens.show(:program)}>"See the program"</button>
    <p class="muted">"To change a verdict, pick its pin on the drawing."</p>
  </article>
}

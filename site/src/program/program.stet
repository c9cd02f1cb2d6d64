// The screen with the five years' program, which is also what gets printed.
import browser
import icons { Icon }
import ../committee
import ../rules/queue { Entry, at_risk }
import ../screens
import ../survey
import ../urgency_label { UrgencyLabel }
import ../wording { pounds }
import ./revision_list { RevisionList }
import ./spreadsheet { program_csv }
import ./year_sheet { YearSheet }

pub view Program() {
  live risks = at_risk(committee.entries)
  live revisions = survey.revisions_in(committee.plan)

  <div class="program">
    <header>
      <h2>"Program of repairs"</h2>
      <button
        disabled={committee.bills.all(bill => bill.lines.is_empty())}
        on.click={Files.download(File([program_csv(committee.bills)], "repair-program.csv"))}
      >
        <Icon name={icons.download}/>"Download CSV"
      </button>
      <button on.click={Window.print()}><Icon name={icons.printer}/>"Print"</button>
    </header>
    <Totals/>
    <p class="note">
      "Each level of scaffold is split evenly between the jobs that use it that year. So a job that "
      "added nothing to the scaffold still has a share here, and its neighbors' shares are less."
    </p>
    if not @risks.is_empty() { <Risks entries={@risks}/> }
    for bill in committee.bills key bill.year { <YearSheet bill={bill}/> }
    if not @revisions.is_empty() { <RevisionList revisions={@revisions}/> }
  </div>
}

view Totals() {
  totals = committee.totals

  <dl class="totals">
    <div>
      <dt>"Repairs planned"</dt>
      <dd>"{totals.repairs} of {committee.entries.size}"</dd>
    </div>
    <div><dt>"Cost over five years"</dt><dd>{pounds(totals.cost)}</dd></div>
    <div><dt>"Of which scaffold"</dt><dd>{pounds(totals.access)}</dd></div>
    <div>
      <dt>"Saved by sharing it"</dt>
      <dd class="saved">{pounds(totals.saved)}</dd>
    </div>
  </dl>
}

view Risks(entries: List<Entry>) {
  <section class="risks">
    <h3>{wording.risks(entries.size)}</h3>
    <ul>
      for entry in entries key entry.defect.number {
        defect = entry.defect
        <li>
          <UrgencyLabel urgency={defect.urgency}/>
          <button class="link" on.click={screens.take_up(defect.number)}>{defect.title}</button>
          <small>{wording.standing(entry.status)}</small>
        </li>
      }
    </ul>
  </section>
}

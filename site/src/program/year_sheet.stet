// One year of the program: its scaffold, its jobs and its sums.
import ../committee
import ../drawing/elevation { Elevation }
import ../rules/bill { Bill, Line }
import ../rules/defect
import ../rules/years { Budget }
import ../screens
import ../wording { pounds }
import ./budget_field { BudgetField }
import ./deferral_list_panel { DeferralListPanel }
import ./repair_table { RepairTable, Row }

pub view YearSheet(bill: Bill) {
  live budget: Budget = committee.plan.budget(bill.year)

  <section class="year-sheet" id="sheet-{bill.year}" aria-label="{bill.year}">
    <header>
      <h3>"{bill.year}"</h3>
      <BudgetField year={bill.year}/>
      <strong class="balance" class.over={bill.total > @budget}>
        {wording.balance(@budget, bill.total)}
      </strong>
    </header>
    <DeferralListPanel year={bill.year}/>
    if bill.lines.is_empty() {
      <p class="nothing">"No repair has been given this year yet."</p>
    } else {
      <ScaffoldOrder bill={bill}/>
      <div class="jobs">
        <RepairTable
          label="Jobs in {bill.year}"
          rows={bill.lines.map(row_for)}
          sums={[:work, :access, :total]}
          is_sortable={true}
        />
        <p class="sum">
          <span class="whose">"Total for {bill.year}: "</span>
          "{pounds(bill.work)} work + {pounds(bill.access)} scaffold = "
          <strong>{pounds(bill.total)}</strong>
        </p>
      </div>
    }
  </section>
}

view ScaffoldOrder(bill: Bill) {
  <figure>
    <Elevation
      bill={bill}
      entries={committee.entries.filter(entry => entry.status == :scheduled(bill.year))}
      on.pick={screens.take_up(value)}
    />
    <figcaption>
      <strong>{wording.scaffold_of(bill)}</strong>
      <ul class="runs">
        for run in bill.scaffold.runs() key run.first {
          <li>
            <span>{wording.scaffold_needed(run)}</span><span>{pounds(run.price_alone())}</span>
          </li>
        }
      </ul>
    </figcaption>
  </figure>
}

fn row_for(line: Line) -> Row {
  Row {
    ..Row(line.defect),
    part: line.defect.part.label,
    work: line.work,
    access: line.access,
    total: line.total,
  }
}

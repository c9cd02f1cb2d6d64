// One year of the program: its scaffold, its jobs and its sums.
import fields
import extra/data_table { Query }
import ../committee
import ../drawing/elevation { Elevation }
import ../rules/bill { Bill, Line }
import ../rules/defect { Urgency }
import ../rules/revisions { last_number }
import ../rules/years { Budget }
import ../screens
import ../urgency_label { UrgencyLabel }
import ../wording { pounds }
import ./budget_field { BudgetField }
import ./deferral_list_panel { DeferralListPanel }

pub view YearSheet(bill: Bill) {
  live budget: Budget = committee.plan.budget(bill.year)

  <section class="year-sheet" id="sheet-{bill.year}" aria-label="{bill.year}">
    <header>
      <h3>"{bill.year}"</h3>
      <BudgetField year={bill.year}/>
      <strong class="balance" class.over={bill.total > @budget}>
        {wording.balance(@budget, bill.total)}
      </strong>
    </header>
    <DeferralListPanel year={bill.year}/>
    if bill.lines.is_empty() {
      <p class="nothing">"No repair has been given this year yet."</p>
    } else {
      <ScaffoldOrder bill={bill}/>
      <div class="jobs">
        <Jobs bill={bill}/>
        <p class="sum">
          <span class="whose">"Total for {bill.year}: "</span>
          "{pounds(bill.work)} work + {pounds(bill.access)} scaffold = "
          <strong>{pounds(bill.total)}</strong>
        </p>
      </div>
    }
  </section>
}

view ScaffoldOrder(bill: Bill) {
  <figure>
    <Elevation
      bill={bill}
      entries={committee.entries.filter(entry => entry.status == :scheduled(bill.year))}
      on.pick={screens.take_up(value)}
    />
    <figcaption>
      <strong>{wording.scaffold_of(bill)}</strong>
      <ul class="runs">
        for run in bill.scaffold.runs() key run.first {
          <li>
            <span>{wording.scaffold_needed(run)}</span><span>{pounds(run.price_alone())}</span>
          </li>
        }
      </ul>
    </figcaption>
  </figure>
}

data Job {
  number: Int,
  title: Text,
  part: Text,
  urgency: Urgency,
  work: Int,
  access: Int,
  total: Int,
}

Job is fields.Fields

fn job_for(line: Line) -> Job {
  defect = line.defect
  Job {
    number: defect.number,
    title: defect.title,
    part: defect.part.label,
    urgency: defect.urgency,
    work: line.work,
    access: line.access,
    total: line.total,
  }
}

view Jobs(bill: Bill) {
  // A year's jobs are all on one page, so that they can be seen to add up.
  var query = Query { page_size: last_number }

  live columns = [
    data_table.column("number", "No."),
    data_table.column("title", "Repair", cell_class: "wrap"),
    data_table.column("urgency", "Urgency"),
    data_table.column("work", "Work"),
    data_table.column("access", "Scaffold share"),
    data_table.column("total", "Total"),
  ]
  live table = data_table.table(
    bill.lines.map(job_for),
    job => "{job.number}",
    @columns,
    @query,
    on.query: @query = value,
  )

  <data_table.Table table={@table} label="Jobs in {bill.year}">
    view cell(job, field) {
      match field {
        "title" => <span>
          <button class="plain repair" on.click={screens.take_up(job.number)}>{job.title}</button>
          <small class="part">{job.part}</small>
        </span>
        "urgency" => <UrgencyLabel urgency={job.urgency}/>
        "work" => "{pounds(job.work)}"
        "access" => "{pounds(job.access)}"
        "total" => <strong>{pounds(job.total)}</strong>
        else => "{job.number}"
      }
    }
  </data_table.Table>
}

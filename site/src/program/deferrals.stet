// The repairs that are suggested for deferral while a year is over its budget.
import fields
import extra/data_table { Query }
import ../actions/budget_actions
import ../committee
import ../presses { ignore_held_enter, is_single }
import ../rules/defect { Urgency }
import ../rules/revisions { last_number }
import ../rules/trimming { Cut, Trim, trim_for }
import ../rules/years { Year }
import ../screens
import ../state/minute
import ../wording { pounds }

pub view Deferrals(year: Year) {
  live trim = trim_for(committee.defects, committee.plan, year)

  if minute.year_report is some(:list_deferred(its_year, count)) and its_year == year {
    <p class="trimmed" id="trimmed" role="status" tabindex="-1">
      {minute.deferred_from(year, count)}
    </p>
  }
  if @trim is some(trim) { <Suggestion trim={trim}/> }
}

view Suggestion(trim: Trim) {
  live budget = committee.plan.budget(trim.year)

  // The button goes with the list, so the focus moves to the report that takes their place.
  fn defer_these() {
    budget_actions.defer_listed(trim)
    Window.focus("trimmed")
  }

  <div class="deferrals">
    <div>
      <h4>"Suggested for deferral"</h4>
      <p class="why">
        if trim.cuts.is_empty() {
          "Nothing can be suggested. {only_dangers}"
        } else {
          "Each saving is the work and any scaffold that comes down, once those above it have gone."
        }
      </p>
    </div>
    if not trim.cuts.is_empty() {
      <Cuts trim={trim}/>
      <footer>
        <p class="outcome">
          "{trim.year} would then cost " <strong>{pounds(trim.total)}</strong>
          if trim.total <= @budget {
            ", with {wording.balance(@budget, trim.total)}."
          } else {
            ", and still be {wording.balance(@budget, trim.total)}. {only_dangers}"
          }
        </p>
        // Pressing it saves a budget that's still being typed. If that changes the list, the key
        // replaces the button before it's released, so a list that nobody has read isn't deferred.
        <button
          class="primary"
          key={trim.cuts.map(cut => cut.defect.number)}
          on.keydown={ignore_held_enter(event)}
          on.click={if is_single(event) { defer_these() }}
        >
          "Defer these"
        </button>
      </footer>
    }
  </div>
}

const only_dangers = "What remains is dangerous, and a danger is never suggested for deferral."

data Row { number: Int, title: Text, urgency: Urgency, saving: Int }

Row is fields.Fields

fn row_for(cut: Cut) -> Row {
  defect = cut.defect
  Row { number: defect.number, title: defect.title, urgency: defect.urgency, saving: cut.saving }
}

view Cuts(trim: Trim) {
  // Each saving depends on the rows above it, so they can't be sorted or put on separate pages.
  live columns = [
    data_table.column("number", "No.", sortable: false),
    data_table.column("title", "Repair", sortable: false, cell_class: "wrap"),
    data_table.column("urgency", "Urgency", sortable: false),
    data_table.column("saving", "Saves", sortable: false),
  ]
  live table = data_table.table(trim.cuts.map(row_for), row => "{row.number}", @columns, Query {
    page_size: last_number,
  })

  <data_table.Table table={@table} label="Suggested for deferral from {trim.year}">
    view cell(row, field) {
      match field {
        "title" => <button class="plain repair" on.click={screens.take_up(row.number)}>
          {row.title}
        </button>
        "urgency" => <span class="urgency {row.urgency.name}">{row.urgency.label}</span>
        "saving" => "{pounds(row.saving)}"
        else => "{row.number}"
      }
    }
  </data_table.Table>
}

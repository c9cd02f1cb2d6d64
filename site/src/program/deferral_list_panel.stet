// The repairs that are suggested for deferral while a year is over its budget.
import fields
import extra/data_table { Query }
import ../actions/budget_actions
import ../committee
import ../presses { ignore_held_enter, is_single }
import ../rules/defect { Urgency }
import ../rules/revisions { last_number }
import ../rules/deferral_list { ListedRepair, DeferralList, deferral_list_for }
import ../rules/years { Year }
import ../screens
import ../state/minute
import ../urgency_label { UrgencyLabel }
import ../wording { pounds }

pub view DeferralListPanel(year: Year) {
  live list = deferral_list_for(committee.defects, committee.plan, year)

  if minute.year_report is some(:list_deferred(its_year, count)) and its_year == year {
    <p class="list-deferred" id="list-deferred" role="status" tabindex="-1">
      {minute.deferred_from(year, count)}
    </p>
  }
  if @list is some(list) { <OfferToDefer list={list}/> }
}

view OfferToDefer(list: DeferralList) {
  live budget = committee.plan.budget(list.year)

  // The button goes with the list, so the focus moves to the report that takes their place.
  fn defer_these() {
    budget_actions.defer_list(list)
    Window.focus("list-deferred")
  }

  <div class="deferral-list">
    <div>
      <h4>"Suggested for deferral"</h4>
      <p class="why">
        if list.repairs.is_empty() {
          "Nothing can be suggested. {only_dangers}"
        } else {
          "Each saving is the work and any scaffold that comes down, once those above it have gone."
        }
      </p>
    </div>
    if not list.repairs.is_empty() {
      <ListedRepairs list={list}/>
      <footer>
        <p class="outcome">
          "{list.year} would then cost " <strong>{pounds(list.total)}</strong>
          if list.total <= @budget {
            ", with {wording.balance(@budget, list.total)}."
          } else {
            ", and still be {wording.balance(@budget, list.total)}. {only_dangers}"
          }
        </p>
        // Pressing it saves a budget that's still being typed. If that changes the list, the key
        // replaces the button before it's released, so a list that nobody has read isn't deferred.
        <button
          class="primary"
          key={list.repairs.map(repair => repair.defect.number)}
          on.keydown={ignore_held_enter(event)}
          on.click={if is_single(event) { defer_these() }}
        >
          "Defer these"
        </button>
      </footer>
    }
  </div>
}

const only_dangers = "What remains is dangerous, and a danger is never suggested for deferral."

data Row { number: Int, title: Text, urgency: Urgency, saving: Int }

Row is fields.Fields

fn row_for(repair: ListedRepair) -> Row {
  defect = repair.defect
  Row { number: defect.number, title: defect.title, urgency: defect.urgency, saving: repair.saving }
}

view ListedRepairs(list: DeferralList) {
  // Each saving depends on the rows above it, so they can't be sorted or put on separate pages.
  live columns = [
    data_table.column("number", "No.", sortable: false),
    data_table.column("title", "Repair", sortable: false, cell_class: "wrap"),
    data_table.column("urgency", "Urgency", sortable: false),
    data_table.column("saving", "Saves", sortable: false),
  ]
  live table = data_table.table(list.repairs.map(row_for), row => "{row.number}", @columns, Query {
    page_size: last_number,
  })

  <data_table.Table table={@table} label="Suggested for deferral from {list.year}">
    view cell(row, field) {
      match field {
        "title" => <button class="plain repair" on.click={screens.take_up(row.number)}>
          {row.title}
        </button>
        "urgency" => <UrgencyLabel urgency={row.urgency}/>
        "saving" => "{pounds(row.saving)}"
        else => "{row.number}"
      }
    }
  </data_table.Table>
}

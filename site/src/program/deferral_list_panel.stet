// The repairs that are suggested for deferral while a year is over its budget.
import ../actions/budget_actions
import ../committee
import ../presses { ignore_held_enter, is_single }
import ../rules/defect
import ../rules/deferral_list { ListedRepair, DeferralList, deferral_list_for }
import ../rules/revisions
import ../rules/years { Year }
import ../state/minute
import ../wording { pounds }
import ./repair_table { RepairTable, Row }

pub view DeferralListPanel(year: Year) {
  live list = deferral_list_for(committee.defects, committee.plan, year)

  if minute.year_report is some(:list_deferred(its_year, count)) and its_year == year {
    <p class="list-deferred" id="list-deferred" role="status" tabindex="-1">
      {minute.deferred_from(year, count)}
    </p>
  }
  if @list is some(list) { <OfferToDefer list={list}/> }
}

view OfferToDefer(list: DeferralList) {
  live budget = committee.plan.budget(list.year)

  // The button goes with the list, so the focus moves to the report that takes their place.
  fn defer_these() {
    budget_actions.defer_list(list)
    Window.focus("list-deferred")
  }

  <div class="deferral-list">
    <div>
      <h4>"Suggested for deferral"</h4>
      <p class="why">
        if list.repairs.is_empty() {
          "Nothing can be suggested. {only_dangers}"
        } else {
          "Each saving is the work and any scaffold that comes down, once those above it have gone."
        }
      </p>
    </div>
    if not list.repairs.is_empty() {
      // Each saving depends on the rows above it, so they can't be sorted.
      <RepairTable
        label="Suggested for deferral from {list.year}"
        rows={list.repairs.map(row_for)}
        sums={[:saving]}
        is_sortable={false}
      />
      <footer>
        <p class="outcome">
          "{list.year} would then cost " <strong>{pounds(list.total)}</strong>
          if list.total <= @budget {
            ", with {wording.balance(@budget, list.total)}."
          } else {
            ", and still be {wording.balance(@budget, list.total)}. {only_dangers}"
          }
        </p>
        // Pressing it saves a budget that's still being typed. If that changes the list, the key
        // replaces the button before it's released, so a list that nobody has read isn't deferred.
        <button
          class="primary"
          key={list.repairs.map(repair => repair.defect.number)}
          on.keydown={ignore_held_enter(event)}
          on.click={if is_single(event) { defer_these() }}
        >
          "Defer these"
        </button>
      </footer>
    }
  </div>
}

const only_dangers = "What remains is dangerous, and a danger is never suggested for deferral."

fn row_for(repair: ListedRepair) -> Row { Row { ..Row(repair.defect), saving: repair.saving } }

// The five years side by side. Choosing one puts its scaffold on the drawing.
import ../committee
import ../rules/bill { Bill }
import ../state/drawn_year
import ../wording { pounds }

pub view YearStrip() {
  <div class="years" role="group" aria-label="Year on the drawing">
    for bill in committee.bills key bill.year {
      <YearTile bill={bill} budget={committee.plan.budget(bill.year)}/>
    }
  </div>
}

view YearTile(bill: Bill, budget: Int) {
  scale = F64(max(max(budget, bill.total), 1)) / 100.0

  <button
    class="plain year"
    id="year-{bill.year}"
    aria-pressed={drawn_year.showing == bill.year}
    on.click={drawn_year.choose(bill.year)}
  >
    <strong>"{bill.year}"</strong>
    <svg class="skyline" viewBox="0 -16 48 16" aria-hidden="true">
      for bay, height in bill.scaffold.heights key bay {
        <rect x={bay * 2} y={-height} width="1.7" height={height}/>
      }
    </svg>
    <span class="gauge" aria-hidden="true">
      <span class="work" style.width="{F64(bill.work) / scale}%"></span>
      <span class="access" style.width="{F64(bill.access) / scale}%"></span>
    </span>
    <span class="balance" class.over={bill.total > budget}>
      {wording.balance(budget, bill.total)}
    </span>
    <small class="spent">"{bill.lines.size.with_noun("job", "jobs")}, {pounds(bill.total)}"</small>
  </button>
}

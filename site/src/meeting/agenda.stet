// The repairs that still need a verdict, in the order that they'll come up.
import ../actions/verdict_actions
import ../committee
import ../drawing/pins { Symbol }
import ../presses { is_single }
import ../rules/queue { Entry }
import ../state/on_table

pub view Agenda() {
  live returned = committee.open.count(entry => entry.status is :returned(_))

  <section class="agenda" aria-label="Still to decide">
    <header>
      <h3>"{committee.open.size} to decide"</h3>
      if @returned > 0 {
        <span class="returned tally">"{@returned} brought back"</span>
      }
      <button class="small" on.click={if is_single(event) { verdict_actions.follow_advice() }}>
        "Follow all suggestions"
      </button>
    </header>
    <ol tabindex="-1">
      for entry in committee.open key entry.defect.number { <Item entry={entry}/> }
    </ol>
  </section>
}

view Item(entry: Entry) {
  defect = entry.defect
  is_current = on_table.entry?.defect.number == defect.number

  <li>
    <button
      class="plain"
      aria-current={is_current}
      on.click={if is_single(event) { on_table.pick(defect.number) }}
    >
      <Symbol urgency={defect.urgency} status={entry.status}/>
      <span class="title">{defect.title}</span>
      <small class="where">"No. {defect.number} · {defect.part.label}, {defect.height} m"</small>
      if entry.status is :returned(year) { <small class="returned">"Cheap in {year}"</small> }
    </button>
  </li>
}

// The screen on which verdicts are given.
import extra/zoomable { Zoomable }
import ../committee
import ../drawing/elevation { Elevation }
import ../rules/years { first_year }
import ../wording
import ./case { Case }
import ./legend { Legend }
import ./year_strip { YearStrip }

pub view Meeting() {
  <div class="meeting">
    <div class="board">
      <Sheet/>
      <Legend/>
      <YearStrip/>
    </div>
    <aside aria-label="The queue">
      if committee.current is some(entry) { <Case entry={entry}/> }
    </aside>
  </div>
}

view Sheet() {
  live bill = committee.bills[committee.drawn_year - first_year]

  <div class="sheet">
    <Zoomable label="Drawing" fills={true} most={5.0}>
      <Elevation
        label="The south side in {@bill.year}"
        entries={committee.entries}
        scaffold={@bill.scaffold}
        considered={committee.current?.defect}
        on.pick={committee.pick(value)}
      />
    </Zoomable>
    <p class="caption">
      <strong>"{@bill.year}"</strong>
      <span>{wording.scaffold_of(@bill)}</span>
    </p>
  </div>
}

// The screen on which verdicts are given.
import extra/zoomable { Zoomable }
import ../committee
import ../drawing/elevation { Elevation }
import ../rules/years { first_year }
import ../wording
import ./agenda { Agenda }
import ./case { Case }
import ./finished { Finished }
import ./legend { Legend }
import ./year_strip { YearStrip }

pub view Meeting() {
  <div class="meeting">
    <div class="board">
      <Sheet/>
      <Legend/>
      <YearStrip/>
    </div>
    <aside aria-label="The queue">
      if committee.current is some(entry) and committee.suggestion is some(advice) {
        <Case entry={entry} advice={advice}/>
      } else {
        <Finished/>
      }
      if not committee.open.is_empty() { <Agenda/> }
    </aside>
  </div>
}

view Sheet() {
  live bill = committee.bills[committee.drawn_year - first_year]

  <header>
    <p class="minute" role="status">
      if committee.minute.is_empty() { <Welcome/> } else { {committee.minute} }
    </p>
    <p class="caption">
      <strong>"{@bill.year}"</strong>
      <span>{wording.scaffold_of(@bill)}</span>
    </p>
  </header>
  <div class="sheet">
    <Zoomable label="Drawing" fills={true} most={5.0}>
      <Elevation
        bill={@bill}
        entries={committee.entries}
        considered={committee.current?.defect}
        on.pick={committee.pick(value)}
      />
    </Zoomable>
  </div>
}

view Welcome() {
  <strong>"Two hundred defects, and money for a few."</strong>
  " Give each a year, or defer it. Once one job has paid for a scaffold, its neighbors can use it "
  "for nothing that year."
}

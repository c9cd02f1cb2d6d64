// The screen on which verdicts are given.
import extra/zoomable { Zoom, Zoomable }
import ../committee
import ../drawing/elevation { Elevation, fractions_of }
import ../rules/years { first_year }
import ../state/drawn_year
import ../state/minute
import ../state/on_table
import ../wording
import ./agenda { Agenda }
import ./case { Case }
import ./finished { Finished }
import ./legend { Legend }
import ./revision_buttons { RevisionButtons }
import ./year_strip { YearStrip }

pub view Meeting() {
  <div class="meeting">
    <div class="board">
      <Sheet/>
      <Legend/>
      <YearStrip/>
    </div>
    <aside aria-label="The queue">
      if on_table.entry is some(entry) and on_table.suggestion is some(advice) {
        <Case entry={entry} advice={advice}/>
      } else {
        <Finished/>
      }
      <RevisionButtons/>
      if not committee.open.is_empty() { <Agenda/> }
    </aside>
  </div>
}

view Sheet() {
  live bill = committee.bills[drawn_year.showing - first_year]
  live considered = on_table.entry?.defect
  var zoom = Zoom.new()

  // While the drawing is zoomed in, the next repair would often be out of sight.
  task follow_repair {
    restart on @considered

    (x, y) = fractions_of(@considered else return)
    edge = 0.5 / @zoom.scale
    @zoom = Zoom.new(@zoom.scale, x.clamp(edge, 1.0 - edge), y.clamp(edge, 1.0 - edge))
  }

  <header>
    <p class="minute" id="minute" role="status">
      if committee.is_plan_lost {
        <strong>"Your saved plan couldn't be read, so this is a fresh one."</strong>
      } else if minute.text.is_empty() {
        <Welcome/>
      } else {
        {minute.text}
      }
    </p>
    <p class="caption">
      <strong>"{@bill.year}"</strong>
      <span>{wording.scaffold_of(@bill)}</span>
    </p>
  </header>
  <div class="sheet">
    <Zoomable label="Drawing" zoom={edit @zoom} fills={true} most={5.0}>
      <Elevation
        bill={@bill}
        entries={committee.entries}
        considered={@considered}
        on.pick={on_table.pick(value)}
      />
    </Zoomable>
  </div>
}

view Welcome() {
  count = committee.defects.size
  defects = if count == 200 { "Two hundred defects" } else { count.with_noun("defect", "defects") }

  <strong>"{defects}, and money for a few."</strong>
  " Give each a year, or defer it. Once one job has paid for a scaffold, its neighbors can use it "
  "for nothing that year."
}

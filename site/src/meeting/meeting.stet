// The screen on which verdicts are given.
import ../committee
import ../drawing/elevation { Elevation }
import ./case { Case }

pub view Meeting() {
  <div class="meeting">
    <div class="board">
      <div class="sheet"><Elevation/></div>
    </div>
    <aside aria-label="The queue">
      if committee.current is some(entry) { <Case entry={entry}/> }
    </aside>
  </div>
}

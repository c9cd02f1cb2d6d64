// The drawing: the cathedral and its scales, a year's scaffold, and a pin on each defect.
import ../rules/bill { Bill }
import ../rules/defect { Defect }
import ../rules/queue { Entry }
import ../rules/scaffold { Scaffold, bay_count, bay_meters, level_meters, top_level }
import ./cathedral { Cathedral }
import ./pins { LargePin, Leader, Pin, Spotlight }
import ./scaffolding { Scaffolding }
import ./spacing { spread }
import ./units { bay_width, level_height }

const left = -56
const top = -664
const width = 1276
const height = 698

// How far across and down the drawing a defect is, each from 0 to 1.
pub fn fractions_of(defect: Defect) -> (F64, F64) {
  (x, y) = pins.point_of(defect)
  (F64(x - left) / F64(width), F64(y - top) / F64(height))
}

// `considered` is the repair that's on the table, and `on.pick` gets a defect's number.
pub view Elevation(bill: Bill, entries: List<Entry>, considered: Defect? = none, on.pick: Int) {
  live places = entries.map(entry => pins.point_of(entry.defect))
  live spots = spread(@places)

  <svg
    class="elevation"
    viewBox="{left} {top} {width} {height}"
    role="group"
    aria-label="The south side in {bill.year}"
  >
    <Scales/>
    <g transform="scale(1 -1)">
      <Cathedral/>
      <Scaffolding standing={bill.scaffold} wanted={considered?.reach()}/>
    </g>
    for at, place in @places if place != @spots[at] key at {
      <Leader place={place} spot={@spots[at]}/>
    }
    for at, entry in entries key entry.defect.number {
      <Pin
        entry={entry}
        spot={@spots[at]}
        drawn_year={bill.year}
        on.pick={on.pick(entry.defect.number)}
      />
    }
    if considered is some(defect)
        and entries.find_where(it => it.defect.number == defect.number) is some(at) {
      <Spotlight key={defect.number} defect={defect} spot={@spots[at]}/>
    }
  </svg>
}

// A small drawing of one defect, for its form.
pub view Placing(standing: Scaffold, defect: Defect?) {
  <svg
    class="elevation placing"
    viewBox="{left} {top} {width} {height}"
    role="img"
    aria-label="The defect's place on the south side"
  >
    <Scales is_in_meters={true}/>
    <g transform="scale(1 -1)">
      <Cathedral/>
      <Scaffolding standing={standing} wanted={defect?.reach()}/>
    </g>
    if defect is some(placed) { <LargePin defect={placed}/> }
  </svg>
}

// The ground is numbered in bays, or in meters for someone who has to type them.
view Scales(is_in_meters: Bool = false) {
  <g class="scales" aria-hidden="true">
    for level in 2..=top_level by 2 {
      y = -level * level_height
      <path class="guide" d="M-8 {y} H1212"/>
      <text x="-12" y={y + 4} text-anchor="end">"{level * level_meters} m"</text>
    }
    <path class="ground" d="M-48 1 H1214"/>
    if not is_in_meters { <text x="-12" y="24" text-anchor="end">"Bay"</text> }
    for bay in 0..bay_count {
      <path class="tick" d="M{bay * bay_width} 2 v9 m{bay_width} 0 v-9"/>
      if not is_in_meters {
        <text x={bay * bay_width + bay_width / 2} y="24" text-anchor="middle">"{bay + 1}"</text>
      } else if bay % 4 == 0 {
        <text x={bay * bay_width} y="34" text-anchor="middle">"{bay * bay_meters} m"</text>
      }
    }
  </g>
}

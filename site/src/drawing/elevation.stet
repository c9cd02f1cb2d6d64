// The drawing: the cathedral, its scales, and a pin on each defect.
import ../rules/defect { Defect }
import ../rules/scaffold { bay_count, bay_meters, level_meters, top_level }
import ../survey
import ./cathedral { Cathedral }
import ./pins { Mark }

// The drawing's unit is a tenth of a meter.
const meter = 10
const bay_width = bay_meters * meter

pub view Elevation() {
  <svg class="elevation" viewBox="-56 -660 1276 700" role="group" aria-label="The south side">
    <Scales/>
    <g transform="scale(1 -1)"><Cathedral/></g>
    for defect in survey.defects { <Pin defect={defect}/> }
  </svg>
}

view Scales() {
  <g class="scales" aria-hidden="true">
    for level in 2..=top_level by 2 {
      y = -level * level_meters * meter
      <path class="guide" d="M-8 {y} H1212"/>
      <text x="-12" y={y + 4} text-anchor="end">"{level * level_meters} m"</text>
    }
    <path class="ground" d="M-48 1 H1214"/>
    <text x="-12" y="24" text-anchor="end">"Bay"</text>
    for bay in 0..bay_count {
      <path class="tick" d="M{bay * bay_width} 2 v9 m{bay_width} 0 v-9"/>
      <text x={bay * bay_width + bay_width / 2} y="24" text-anchor="middle">"{bay + 1}"</text>
    }
  </g>
}

view Pin(defect: Defect) {
  x = (defect.from + defect.to) * meter / 2

  <g class="pin" transform="translate({x} {-defect.height * meter})" data-number={defect.number}>
    <Mark urgency={defect.urgency} worsening={defect.worsening}/>
  </g>
}

// A year's scaffold, drawn over the cathedral with y upward.
import ../rules/scaffold { Bay, Reach, Scaffold, bay_count }
import ./units { bay_width, level_height }

// Without this, the dashes of neighboring levels would run together and look like poles.
const gap = 2

// `wanted` is the reach of a repair that's being considered. Its missing levels are drawn dashed.
pub view Scaffolding(standing: Scaffold, wanted: Reach? = none) {
  <g class="scaffolding">
    for bay in 0..bay_count {
      for level in 1..=standing.heights[bay] {
        <Lift bay={bay} level={level} is_shared={wanted?.needs(bay, level) else false}/>
      }
    }
    if wanted is some(reach) {
      for bay in reach.first..=reach.last {
        for level in standing.heights[bay] + 1..=reach.level {
          <rect
            class="missing"
            data-cell="{bay + 1}/{level}"
            x={bay * bay_width + gap}
            y={(level - 1) * level_height + gap}
            width={bay_width - 2 * gap}
            height={level_height - 2 * gap}
          />
        }
      }
    }
  </g>
}

// One level of one bay, with its poles, its brace and its boards.
view Lift(bay: Bay, level: Int, is_shared: Bool) {
  brace = if (bay + level) % 2 == 0 {
    "M0 0 L{bay_width} {level_height}"
  } else {
    "M0 {level_height} L{bay_width} 0"
  }

  <g
    class="lift"
    class.shared={is_shared}
    data-cell="{bay + 1}/{level}"
    transform="translate({bay * bay_width} {(level - 1) * level_height})"
    style.animation-delay="{level * 35}ms"
  >
    <rect class="netting" width={bay_width} height={level_height}/>
    <path class="brace" d={brace}/>
    <path class="poles" d="M0 0 v{level_height + 6} M{bay_width} 0 v{level_height + 6}"/>
    <path class="boards" d="M-3 {level_height} h{bay_width + 6}"/>
  </g>
}

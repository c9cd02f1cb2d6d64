// A defect's mark. Its shape and color give the urgency, and the streak under it the worsening.
import ../rules/defect { Urgency, Worsening }

table outline(urgency: Urgency) -> Str {
  :dangerous => "M0 -13 L12 8 H-12 Z"
  :urgent    => "M0 -11 L11 0 L0 11 L-11 0 Z"
  :necessary => "M-5 0 a5 5 0 1 0 10 0 a5 5 0 1 0 -10 0"
  :desirable => "M-4 -4 h8 v8 h-8 Z"
}

table streak_length(worsening: Worsening) -> Int {
  :stable => 0
  :slow   => 12
  :steady => 18
  :rapid  => 27
}

// It's drawn around the origin, with y downward.
pub view Mark(urgency: Urgency, worsening: Worsening = :stable) {
  <g class="mark {urgency.name}">
    if worsening != :stable {
      <path class="streak" d="M-3 0 L0 {streak_length(worsening)} L3 0 Z"/>
    }
    <path class="head" d={outline(urgency)}/>
  </g>
}

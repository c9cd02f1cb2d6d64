// The defects' pins. The shape and color of one give its urgency, and the streak under it shows how
// fast it's worsening.
import ../rules/defect { Defect, Urgency, Worsening }
import ../rules/queue { Entry, Status }
import ../rules/years { Year }
import ../wording
import ./units { meter }

table outline(urgency: Urgency) -> Str {
  :dangerous => "M0 -13 L12 8 H-12 Z"
  :urgent    => "M0 -11 L11 0 L0 11 L-11 0 Z"
  :necessary => "M-5 0 a5 5 0 1 0 10 0 a5 5 0 1 0 -10 0"
  :desirable => "M-4 -4 h8 v8 h-8 Z"
}

table streak_length(worsening: Worsening) -> Int {
  :stable => 0
  :slow   => 12
  :steady => 18
  :rapid  => 27
}

// `spot` is where it's drawn, which is the defect's own place unless that's crowded.
pub view Pin(entry: Entry, spot: (Int, Int), drawn_year: Year, on.pick) {
  defect = entry.defect
  summary = wording.summary(entry)

  // The queue and the register lead to the same repairs, so Tab needn't stop at two hundred pins.
  <g
    class="pin"
    class.other-year={entry.status is :scheduled(year) and year != drawn_year}
    role="button"
    tabindex="-1"
    aria-label={summary}
    data-tip={summary}
    data-number={defect.number}
    transform={moved_to(spot)}
    on.click={on.pick()}
    on.keydown.enter={on.pick()}
  >
    <circle class="target" r="13"/>
    <Mark urgency={defect.urgency} worsening={defect.worsening} status={entry.status}/>
  </g>
}

// A pin that can be seen on a drawing as narrow as a phone.
pub view LargePin(defect: Defect) {
  <g class="large-pin" transform="{moved_to(point_of(defect))} scale(2)">
    <circle class="spotlight" r="16"/>
    <Mark urgency={defect.urgency} worsening={defect.worsening} status={:waiting}/>
  </g>
}

pub fn point_of(defect: Defect) -> (Int, Int) {
  ((defect.from + defect.to) * meter / 2, -defect.height * meter)
}

fn moved_to(spot: (Int, Int)) -> Text { "translate({spot.0} {spot.1})" }

// Joins a pin that has been moved aside to its defect's place.
pub view Leader(place: (Int, Int), spot: (Int, Int)) {
  <path class="leader" d="M{place.0} {place.1} L{spot.0} {spot.1}"/>
}

// Picks out the repair that's on the table, and shows how far along the wall it runs.
pub view Spotlight(defect: Defect, spot: (Int, Int)) {
  half = (defect.to - defect.from) * meter / 2

  <g class="spotlight">
    if half > 20 {
      <path
        transform={moved_to(point_of(defect))}
        d="M-20 0 H-{half} m0 -6 v12 M20 0 H{half} m0 -6 v12"
      />
    }
    <g class="ring" transform={moved_to(spot)}>
      <circle class="ripple" r="20"/>
      <circle r="20"/>
    </g>
  </g>
}

// It's drawn around the origin, with y downward.
view Mark(urgency: Urgency, worsening: Worsening, status: Status) {
  if status is :scheduled(year) {
    <circle class="seal" r="10.5"/>
    <text class="year" y="4.2" text-anchor="middle">"{year % 100}"</text>
  } else {
    <g class={urgency.name} class.deferred={status == :deferred}>
      if status is :returned(_) { <circle class="halo" r="11"/> }
      if worsening != :stable {
        <path class="streak" d="M-3 0 L0 {streak_length(worsening)} L3 0 Z"/>
      }
      <path class="head" d={outline(urgency)}/>
    </g>
  }
}

// A mark by itself, for a key or a list.
pub view Symbol(
  urgency: Urgency = :necessary,
  worsening: Worsening = :stable,
  status: Status = :waiting,
) {
  <svg
    class="symbol"
    viewBox={if worsening == :stable { "-14 -14 28 28" } else { "-14 -6 28 32" }}
    aria-hidden="true"
  >
    <Mark urgency={urgency} worsening={worsening} status={status}/>
  </svg>
}

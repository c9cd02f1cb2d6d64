import ../drawing/pins { Symbol }
import ../rules/defect { Urgency }
import ../rules/years { first_year }

pub view Legend() {
  <ul class="legend" aria-label="Key to the drawing">
    for urgency in Urgency.all { <li><Symbol urgency={urgency}/>{urgency.label}</li> }
    <li><Symbol worsening={:rapid}/>"Worsening"</li>
    <li><Symbol status={:deferred}/>"Deferred"</li>
    <li><Symbol status={:returned(first_year)}/>"Cheap now"</li>
    <li><Symbol status={:scheduled(first_year)}/>"Has a year"</li>
    <li><span class="swatch standing"></span>"Paid for"</li>
    <li><span class="swatch missing"></span>"Still needed"</li>
  </ul>
}

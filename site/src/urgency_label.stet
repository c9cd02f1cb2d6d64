// A defect's urgency in words, in the color of its pin.
import ./rules/defect { Urgency }

pub view UrgencyLabel(urgency: Urgency) {
  <span class="urgency {urgency.name}">{urgency.label}</span>
}

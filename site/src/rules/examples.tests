// Small defects for the tests of the rules, with prices that are easy to work out by hand.
import ./defect { Along, Defect, Estimate, Height, Urgency, Worsening }

// Unless it's told otherwise, this needs three levels of the first bay, which cost £2,100.
pub fn example(
  number: Int,
  from: Along = 0,
  to: Along = 5,
  height: Height = 12,
  urgency: Urgency = :necessary,
  worsening: Worsening = :stable,
  estimate: Estimate = 1000,
) -> Defect {
  Defect {
    number,
    part: :nave,
    title: "Open joints",
    remedy: "Repoint",
    from,
    to,
    height,
    urgency,
    worsening,
    estimate,
  }
}

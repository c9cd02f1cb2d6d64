// Small defects for the tests of the rules, with prices that are easy to work out by hand.
import ./defect { Along, Defect, Estimate, Height, Urgency, Worsening }
import ./plan { Plan }
import ./years { Budget, Year }

// Unless it's told otherwise, this needs three levels of the first bay, which cost £2,100.
pub fn example(
  number: Int,
  from: Along = 0,
  to: Along = 5,
  height: Height = 12,
  urgency: Urgency = :necessary,
  worsening: Worsening = :stable,
  estimate: Estimate = 1000,
) -> Defect {
  Defect {
    number,
    part: :nave,
    title: "Open joints",
    remedy: "Repoint",
    from,
    to,
    height,
    urgency,
    worsening,
    estimate,
  }
}

pub fn empty_plan(budget: Budget = 10_000) -> Plan { Plan(List.filled(5, budget)) }

// A generated defect with the verdict that it gets. They're crowded into four bays, so they
// overlap.
pub data Sketch {
  from: Near,
  width: Width,
  height: Height,
  urgency: Urgency,
  worsening: Worsening,
  estimate: u16,
  choice: Choice,
}

pub type Near = Int where 0 <= it <= 10
pub type Width = Int where 1 <= it <= 10
pub type Choice = undecided | defer | schedule(Year)

// Each suggestion tries every year against every other open repair, so long surveys are slow.
pub type FewSketches = List<Sketch> where it.size <= 8

pub fn sketched(sketches: [Sketch], budget: Budget) -> (List<Defect>, Plan) {
  var survey = List<Defect>()
  for number, it in sketches {
    survey.push(
      example(
        number,
        it.from,
        it.from + it.width,
        it.height,
        it.urgency,
        it.worsening,
        Int(it.estimate),
      )
    )
  }

  var plan = empty_plan(budget)
  for number, it in sketches {
    match it.choice {
      :undecided => {}
      :defer => plan.defer(survey, survey[number])
      :schedule(year) => plan.pencil_in(number, year)
    }
  }

  (survey, plan)
}

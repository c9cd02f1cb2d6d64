// The questions that are asked before a risky change. Each returns true for a yes.
import widgets/dialog
import ../rules/defect { Defect }
import ../rules/years { Year, first_year }

pub fn confirm_delay(defect: Defect, year: Year?) -> Bool {
  await dialog.confirm(
    "Leave a dangerous defect?",
    detail: "No. {defect.number}, {defect.title}, could hurt someone. It should be made safe in {first_year}.",
    accept: if year is some(later) { "Leave it until {later}" } else { "Defer it anyway" },
    is_destructive: true,
  )
}

pub fn confirm_lowering(original: Defect, amended: Defect) -> Bool {
  await dialog.confirm(
    "Is it no longer dangerous?",
    detail: "No. {original.number}, {original.title}, is marked as able to hurt someone. It would no longer be due in {first_year}.",
    accept: "Make it {amended.urgency.name}",
    is_destructive: true,
  )
}

pub fn confirm_strike_out(defect: Defect) -> Bool {
  await dialog.confirm(
    "Strike out a dangerous defect?",
    detail: "No. {defect.number}, {defect.title}, could hurt someone. Once it's struck out, no money is kept for it.",
    accept: "Strike it out",
    is_destructive: true,
  )
}

pub fn confirm_start_over() -> Bool {
  await dialog.confirm(
    "Start over?",
    detail: "Every verdict and budget goes back to how the survey left it. The original survey is "
      + "restored too, which takes back every defect that was added, amended or struck out.",
    accept: "Clear the plan",
    is_destructive: true,
  )
}

// The program as a CSV file, with a row for each job.
import csv
import ../rules/bill { Bill }
import ../wording

pub fn program_csv(bills: [Bill]) -> Text {
  var writer = csv.Writer.for_people(',')
  writer.write_row([
    "Year", "No.", "Part", "Repair", "Urgency", "Scaffold", "Work (£)", "Scaffold share (£)",
    "Total (£)",
  ])
  for bill in bills {
    for line in bill.lines {
      defect = line.defect
      writer.write_row([
        "{bill.year}",
        "{defect.number}",
        defect.part.label,
        defect.title,
        defect.urgency.label,
        wording.scaffold_needed(defect.reach()),
        "{line.work}",
        "{line.access}",
        "{line.total}",
      ])
    }
  }

  // Excel needs the byte-order mark to read the file as UTF-8.
  "\u{feff}{writer.take_text()}"
}

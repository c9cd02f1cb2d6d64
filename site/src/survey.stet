// The survey of Wendmouth Cathedral's south side. Both are made up.
import csv
import ./rules/defect { Defect }

const survey_file: [u8] = embed "survey.csv"

// This is read when the page is built, so a bad row stops the build.
pub const defects: List<Defect> = read_survey()

fn read_survey() -> List<Defect> {
  text = survey_file.utf8() else panic("survey.csv isn't UTF-8")
  csv.decode<Defect>(text, ',') catch e { panic("survey.csv can't be read: {e}") }
}

test "the survey has two hundred defects, numbered in order" {
  expect defects.map(defect => defect.number) == List.filled_by(200, index => index + 1)
}

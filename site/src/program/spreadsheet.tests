import ../rules/defect { Defect }
import ../rules/examples { Sketch, empty_plan, example, sketched }

fn rows_of(file: Str) -> List<List<Text>> { csv.rows(file, ',') }

fn column(rows: [List<Text>], index: Int) -> List<Int> {
  rows.map(row => row[index].to_int() else panic("{row[index]} isn't a number"))
}

test "the file has each planned repair once, and each year's rows add up to its bill" (
  sketches: List<Sketch>,
) {
  (survey, plan) = sketched(sketches, 50_000)
  rows = rows_of(program_csv(plan.bills(survey)))
  expect rows.size == 1 + sketches.count(it => it.choice is :schedule(_))

  for year in 2027..=2031 {
    in_year = rows.filter(row => row[0] == "{year}")
    planned = survey.filter(defect => sketches[defect.number].choice == :schedule(year))
    bill = plan.bill(survey, year)
    expect column(in_year, 1) == planned.map(defect => defect.number)
    expect [6, 7, 8].map(index => column(in_year, index).sum())
      == [bill.work, bill.access, bill.total]
  }
}

test "the file begins with the mark that Excel needs, and names its columns" {
  expect program_csv([])
    == "\u{feff}Year,No.,Part,Repair,Urgency,Scaffold,Work (£),Scaffold share (£),Total (£)\r\n"
}

test "a title with a comma or a quote stays in its own column" {
  survey = [Defect { ..example(1), title: `The "Green Man", cracked` }]
  var plan = empty_plan()
  plan.pencil_in(1, 2031)
  expect rows_of(program_csv(plan.bills(survey)))[1] == [
    "2031",
    "1",
    "Nave",
    `The "Green Man", cracked`,
    "Necessary",
    "Bay 1, 3 levels",
    "1000",
    "2100",
    "3100",
  ]
}

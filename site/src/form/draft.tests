import ../rules/examples { example }
import ../survey

// The defect runs from 60 m to 66 m.
fn with_typed(field: Field, text: Str) -> Draft {
  var draft = Draft { original: example(1, from: 60, to: 66) }
  draft.typed[field] = text
  draft
}

fn refused(draft: Draft) -> List<Field> { Field.all.filter(field => draft.refuses(field)) }

fn expect_limits(field: Field, good: List<Text>, bad: List<Text>) {
  for text in good {
    draft = with_typed(field, text)
    expect refused(draft).is_empty() and draft.defect(1) is not none
  }

  for text in bad {
    draft = with_typed(field, text)
    expect refused(draft) == [field] and draft.defect(1) is none
  }
}

test "a title and a remedy are counted in characters, once they're trimmed" {
  expect_limits(:title, ["x", " {"é".repeat(80)} "], ["", "   ", "\u{a0}\u{3000}", "x".repeat(81)])
  expect_limits(:remedy, ["", " {"é".repeat(200)} "], ["x".repeat(201)])
  expect with_typed(:title, "  Lost finial\u{a0}").defect(1)?.title == "Lost finial"
}

test "a place is in whole meters, within the drawing" {
  expect_limits(:from, ["0", " 65 "], ["", "-1", "1.5", "121"])
  expect_limits(:to, ["61", "120"], ["", "60", "59", "121", "66.0"])
  expect_limits(:height, ["0", "64"], ["", "-1", "65", "1e1", "99999999999999999999"])
  expect refused(with_typed(:from, "120")) == [Field.from, Field.to]
}

test "an estimate is typed as a budget is" {
  expect_limits(:estimate, ["0", "£9,999,999"], ["", "-1", "10,000,000", "12.50", "500,00"])
  expect with_typed(:estimate, " £ 2,000 ").defect(1)?.estimate == 2000
}

test "a blank form lacks everything but a remedy" {
  expect refused(Draft {}) == Field.all.filter(field => field != :remedy)
}

test "a form that's untouched gives back each surveyed defect as it was" {
  for it in survey.revised_by(survey.opening_plan) {
    expect Draft { original: it }.defect(it.number) == it
  }
}

// The form in which a defect is added or amended.
import widgets/dialog
import ../actions/revision_actions
import ../committee
import ../drawing/elevation { Placing }
import ../rules/defect { Defect }
import ../rules/revise_plan { forecast }
import ../rules/revisions { last_number }
import ../rules/scaffold { Scaffold }
import ../screens { Form }
import ../wording { pounds }
import ./draft { Draft, Field }
import ./entry_field { EntryField }

pub view DefectForm(purpose: Form) {
  // Another tab can change this while the form is open, or take it away.
  live original = if purpose is :amending(it) { committee.find(it) } else { none }
  var as_opened = @original
  var typed = Map<Field, Text>()
  var has_tried = false

  // Nothing can be saved while this is none.
  live number = if purpose == :adding {
    committee.plan.revisions.next_number()
  } else {
    @original?.number
  }

  live draft = Draft { original: @original else @as_opened, typed: @typed }
  live described = if @number is some(it) { @draft.defect(it) } else { none }

  fn save() {
    @has_tried = true
    if Field.all.first_where(field => @draft.refuses(field)) is some(first) {
      return Window.focus("field-{first.name}")
    }

    defect = @described else return
    if @original is some(before) {
      if await revision_actions.amend(before, defect) { screens.report_on(defect.number) }
    } else if revision_actions.add(defect) is some(given) {
      screens.report_on(given)
    }
  }

  heading = if purpose is :amending(it) { "Amend No. {it}" } else { "Add a defect" }

  // A stray click outside an AlertDialog doesn't close it, and lose what was typed.
  <dialog.AlertDialog class="defect-form" aria-label={heading} on.close={screens.show_form(none)}>
    <form on.submit={await save()}>
      <h2>{heading}</h2>
      <Picture standing={scaffold_beside(@original)} defect={@draft.sketch()}/>
      <div class="fields">
        for field in Field.all {
          <EntryField
            field={field}
            text={@draft.text(field)}
            is_refused={@has_tried and @draft.refuses(field)}
            on.enter={@typed[field] = value}
          />
        }
      </div>
      <footer>
        <p class="outcome" role="status">
          match (purpose, @number) {
            (:adding, some(next)) => "It will be No. {next}, and await a verdict."
            (:adding, none) => <strong>
              "No more can be added, since No. {last_number} is the last."
            </strong>
            (_, none) => <strong>"Another tab has taken this defect out of the survey."</strong>
            else => if @original != @as_opened {
              <strong>"Another tab has amended it, so check before you save. "</strong>
            }
          }
          if @original is some(before) and @described is some(amended) {
            <YearTotal original={before} amended={amended}/>
          }
        </p>
        <button type="button" on.click={screens.show_form(none)}>"Cancel"</button>
        <button class="primary" disabled={@number is none}>
          if purpose == :adding { "Add it" } else { "Save" }
        </button>
      </footer>
    </form>
  </dialog.AlertDialog>
}

view YearTotal(original: Defect, amended: Defect) {
  coming = forecast(committee.defects, committee.plan, original, amended) else return
  over = coming.total - committee.plan.budget(coming.year)

  if not coming.stays {
    "It will leave {coming.year}, which is too late, and await a verdict. "
  }
  "{coming.year} will cost {pounds(coming.total)}"
  if over > 0 { ", which is " <strong>"{pounds(over)} over"</strong> }
  "."
}

// What the other jobs in a planned repair's year have put up.
fn scaffold_beside(defect: Defect?) -> Scaffold {
  number = defect?.number else return Scaffold()
  year = committee.plan.year_of(number) else return Scaffold()
  committee.plan.bill(committee.defects.filter(it => it.number != number), year).scaffold
}

view Picture(standing: Scaffold, defect: Defect?) {
  <figure>
    <Placing standing={standing} defect={defect}/>
    <figcaption>
      match defect?.reach() {
        none => "Its pin and scaffold are drawn once it has a place."
        some(reach) if reach.level == 0 => "It needs no scaffold."
        some(reach) => "{wording.scaffold_needed(reach)}: {pounds(reach.price_alone())} if alone"
      }
    </figcaption>
  </figure>
}

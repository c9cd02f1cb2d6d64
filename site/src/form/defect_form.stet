// The form in which a defect is added.
import widgets/dialog
import ../committee
import ../drawing/elevation { Placing }
import ../rules/revisions { last_number }
import ../rules/scaffold { Scaffold }
import ../screens
import ../wording { pounds }
import ./draft { Draft, Field }
import ./entry_field { EntryField }
import ../rules/defect { Defect }

pub view AddForm() {
  live number = committee.plan.revisions.next_number()

  fn add(defect: Defect) {
    if committee.add(defect) is some(given) { screens.take_up(given) }
  }

  <DefectForm heading="Add a defect" accept="Add it" number={@number} on.save={add(value)}>
    if @number is some(next) {
      "It will be No. {next}, and await a verdict."
    } else {
      <strong>"No more can be added, since No. {last_number} is the last."</strong>
    }
  </DefectForm>
}

// Nothing can be saved while `number` is none. The children say what saving would do.
view DefectForm(heading: Str, accept: Str, number: Int?, children: view(), on.save: Defect) {
  var typed = Map<Field, Text>()
  var has_tried = false
  live draft = Draft { typed: @typed }

  fn save() {
    @has_tried = true
    if Field.all.first_where(field => @draft.refuses(field)) is some(first) {
      Window.focus("field-{first.name}")
    } else if @draft.defect(number else return) is some(defect) {
      on.save(defect)
    }
  }

  // A stray click outside an AlertDialog doesn't close it, and lose what was typed.
  <dialog.AlertDialog class="defect-form" aria-label={heading} on.close={screens.show_form(none)}>
    <form on.submit={save()}>
      <h2>{heading}</h2>
      <Picture defect={@draft.sketch()}/>
      <div class="fields">
        for field in Field.all {
          <EntryField
            field={field}
            text={@draft.text(field)}
            is_refused={@has_tried and @draft.refuses(field)}
            on.enter={@typed[field] = value}
          />
        }
      </div>
      <footer>
        <p class="outcome" role="status">children()</p>
        <button type="button" on.click={screens.show_form(none)}>"Cancel"</button>
        <button class="primary" disabled={number is none}>{accept}</button>
      </footer>
    </form>
  </dialog.AlertDialog>
}

view Picture(defect: Defect?) {
  <figure>
    <Placing standing={Scaffold()} defect={defect}/>
    <figcaption>
      match defect?.reach() {
        none => "Its pin and scaffold are drawn once it has a place."
        some(reach) if reach.level == 0 => "It needs no scaffold."
        some(reach) => "{wording.scaffold_needed(reach)}: {pounds(reach.price_alone())} if alone"
      }
    </figcaption>
  </figure>
}

// The buttons that revise the survey.
import icons { Icon }
import ../actions/revision_actions
import ../presses { ignore_held_enter, is_single }
import ../screens
import ../state/on_table

pub view RevisionButtons() {
  <div class="revise" role="group" aria-label="Survey" on.keydown={ignore_held_enter(event)}>
    if on_table.entry?.defect is some(defect) {
      <button
        class="small"
        on.click={if is_single(event) { screens.show_form(:amending(defect.number)) }}
      >
        "Amend"
      </button>
      <button class="small" on.click={if is_single(event) { revision_actions.strike_out(defect) }}>
        "Strike out"
      </button>
    }
    <button class="small add" on.click={if is_single(event) { screens.show_form(:adding) }}>
      <Icon name={icons.plus}/>"Add a defect"
    </button>
  </div>
}

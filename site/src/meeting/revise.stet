// The buttons that change what the survey says about the repair on the table.
import ../committee
import ../rules/defect { Defect }
import ./presses { ignore_held_enter, is_single }

pub view Revise(defect: Defect) {
  <div class="revise" role="group" aria-label="Survey" on.keydown={ignore_held_enter(event)}>
    <button class="small" on.click={if is_single(event) { committee.strike_out(defect) }}>
      "Strike out"
    </button>
  </div>
}

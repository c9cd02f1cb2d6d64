// How the prices are worked out, and the keys.
import widgets/dialog
import widgets/shortcuts
import ./commands
import ./rules/defect { Urgency }
import ./rules/revisions { last_number }
import ./rules/scaffold { bay_meters, level_meters, level_price }
import ./wording { pounds }

pub view Help(on.close) {
  <dialog.Dialog class="help" aria-label="How it works" on.close={on.close()}>
    <h2 tabindex="-1" autofocus>"How it works"</h2>
    <div class="parts">
      <div>
        <h3>"Scaffold"</h3>
        <p>
          "It's hired by the year, in bays {bay_meters} m wide and levels {level_meters} m high. "
          "The first level of a bay costs {pounds(level_price(1))}, and each one above costs "
          "{pounds(level_price(2) - level_price(1))} more than the last. A job needs every level "
          "beneath it, but is quoted only for those that its year doesn't have yet."
        </p>
        <h3>"Waiting"</h3>
        <p>
          "Most defects worsen, so their work costs more each year. Dangerous ones are due in "
          "{Urgency.dangerous.due}, and urgent ones by {Urgency.urgent.due}."
        </p>
        <h3>"Deferring"</h3>
        <p>
          "A deferred repair comes back when new scaffold leaves it a quarter or less of its own to "
          "pay for. Some were deferred by the last committee, and come back in the same way."
        </p>
        <h3>"More money"</h3>
        <p>
          "Raising a budget brings back each deferred repair whose suggestion it turns from Defer to "
          "a year, even after a lowering. It also brings back each deferred urgent repair whose "
          "suggestion it moves from another year to the raised one. Money that's freed by changing a "
          "verdict or the survey brings nothing back."
        </p>
        <h3>"Over budget"</h3>
        <p>
          "In the program, a year that's over its budget has a list, “Suggested for deferral”, with "
          "what each repair would really save. The least urgent go first, and a danger never does. "
          "“Defer these” defers them all, and one Undo takes that back."
        </p>
        <SurveyRules/>
        <h3>"Suggestions"</h3>
        <p>
          "They take one repair at a time, so you may well do better. Any verdict can be changed: "
          "pick its pin, or find it in the register. Budgets are set in the program. Your plan is "
          "kept in this browser."
        </p>
      </div>
      <div class="keys">
        <h3>"Keys"</h3>
        <shortcuts.Sheet commands={commands.verdicts + commands.general}/>
      </div>
    </div>
    <footer><button class="primary" on.click={on.close()}>"Close"</button></footer>
  </dialog.Dialog>
}

view SurveyRules() {
  <h3>"Changing the survey"</h3>
  <p>
    "You can add defects up to No. {last_number}, and amend or strike out the one on the table. One "
    "that's struck out loses its verdict, and can be restored from the register. Striking out a "
    "danger, or lowering its urgency, asks first. The program lists the changes, and Start over "
    "restores the original survey."
  </p>
  <h3>"After an amendment"</h3>
  <p>
    "A planned repair keeps its year, even if that overspends, unless its urgency rises and the year "
    "is late for it. A deferred one awaits a verdict afresh if its urgency rises, its estimate falls, "
    "or it needs other bays or levels. New scaffold brings deferred repairs back as a verdict's does, "
    "and any that's no longer needed comes down."
  </p>
}

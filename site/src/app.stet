import icons { Icon }
import site
import widgets/dialog
import widgets/tabs
import widgets/tooltips
import ./actions/budget_actions
import ./actions/revision_actions
import ./actions/start_over
import ./actions/verdict_actions
import ./commands
import ./committee
import ./drawing/cathedral { Textures }
import ./form/defect_form { DefectForm }
import ./help { Help }
import ./meeting/meeting { Meeting }
import ./program/program { Program }
import ./register { Register }
import ./rules/advice
import ./rules/budgeting
import ./rules/deferral_list
import ./rules/plan { Plan }
import ./rules/reserve
import ./rules/revisions { Revisions }
import ./rules/years { first_year }
import ./screens { Screen }
import ./state/history

// The built page works from any folder of a site.
const config = site.Config { base: "./" }

// Whichever button or key gives the verdict, a danger is only put off after a yes to the warning.
claim before verdict_actions.save_year(defect, year) {
  defect.urgency != :dangerous or year == first_year or dialog.confirm returned true
}

claim before verdict_actions.save_deferral(defect) {
  defect.urgency != :dangerous or dialog.confirm returned true
}

// The only other ways to give a verdict are to follow the advice, and to defer an overspent year's
// list. Each has claims of its own.
claim never uses Plan.give_year except [verdict_actions.save_year, advice.follow_advice]

claim never uses Plan.defer except [
  verdict_actions.save_deferral,
  advice.follow_advice,
  deferral_list.defer_list,
]

// Only trial plans may skip give_year, or a deferred repair could miss its return.
claim never uses Plan.pencil_in except [reserve.harmless_years]

// Nor may a budget be set without looking for the repairs that a raise brings back.
claim never uses Plan.set_budget except [budgeting.change_budget]

// A danger is only struck out, or made less urgent, after a yes.
claim before revision_actions.save_strike_out(defect) {
  defect.urgency != :dangerous or dialog.confirm returned true
}

claim before revision_actions.save_amendment(original, amended) {
  original.urgency != :dangerous or amended.urgency == :dangerous or dialog.confirm returned true
}

claim never uses Revisions.strike_out except [revision_actions.save_strike_out]
claim never uses Revisions.amend except [revision_actions.save_amendment]

claim before start_over.save_opening_plan() { dialog.confirm returned true }

// No view changes the plan by itself, and only Undo and Redo save one that isn't a new step.
claim never uses committee.change except [
  verdict_actions.save_year, verdict_actions.save_deferral, verdict_actions.reopen,
  verdict_actions.follow_advice, budget_actions.set_budget, budget_actions.defer_list,
  revision_actions.add, revision_actions.save_amendment, revision_actions.save_strike_out,
  revision_actions.restore, start_over.save_opening_plan,
]

claim never uses committee.save_from_history except [history.go_to]

view Page() {
  <div class="page" on.keydown={commands.press(event)}>
    <Masthead/>
    <main>
      <tabs.Panel id="screens" class="screen" key={screens.showing}>
        match screens.showing {
          :meeting => <Meeting/>
          :register => <Register/>
          :program => <Program/>
        }
      </tabs.Panel>
    </main>
    if screens.is_help_open { <Help on.close={screens.show_help(false)}/> }
    if screens.open_form is some(purpose) { <DefectForm purpose={purpose}/> }
    <Textures/>
    <dialog.ConfirmDialog/>
    <tooltips.Tooltips/>
  </div>
}

view Masthead() {
  <header class="masthead">
    <hgroup>
      <h1>"While the Scaffold Stands"</h1>
      <p>"Wendmouth Cathedral · survey of the south side"</p>
    </hgroup>
    <tabs.Tabs
      id="screens"
      class="screens"
      aria-label="Screens"
      items={Screen.all}
      selected={screens.showing}
      on.select={screens.show(value)}
    >
      view label(screen) { {screen.label} }
    </tabs.Tabs>
    <div class="tools">
      <Tool label="Undo" disabled={not history.can_undo} on.click={history.undo()}>
        <Icon name={icons.undo_2}/>
      </Tool>
      <Tool label="Redo" disabled={not history.can_redo} on.click={history.redo()}>
        <Icon name={icons.redo_2}/>
      </Tool>
      <Tool label="Start over" disabled={committee.is_untouched} on.click={start_over.ask()}>
        <Icon name={icons.eraser}/>
      </Tool>
      <Tool label="How it works" on.click={screens.show_help(true)}>
        <Icon name={icons.circle_question_mark}/>
      </Tool>
    </div>
  </header>
}

view Tool(label: Str, children: view(), ...button) {
  <button class="ghost icon" aria-label={label} data-tip={label} ...>children()</button>
}

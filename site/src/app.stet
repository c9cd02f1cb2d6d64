import icons { Icon }
import site
import widgets/dialog
import widgets/tabs
import widgets/tooltips
import ./commands
import ./committee
import ./drawing/cathedral { Textures }
import ./form/defect_form { DefectForm }
import ./help { Help }
import ./meeting/meeting { Meeting }
import ./program/program { Program }
import ./register { Register }
import ./rules/advice
import ./rules/budgeting
import ./rules/plan { Plan }
import ./rules/revisions { Revisions }
import ./rules/trimming
import ./rules/years { first_year }
import ./screens { Screen }

// The built page works from any folder of a site.
const config = site.Config { base: "./" }

// Whichever button or key gives the verdict, a danger is only put off after a yes to the warning.
claim before committee.schedule(defect, year) {
  defect.urgency != :dangerous or year == first_year or dialog.confirm returned true
}

claim before committee.defer(defect) {
  defect.urgency != :dangerous or dialog.confirm returned true
}

// The only other ways to give a verdict are to follow the advice, and to defer an overspent year's
// list. Each has claims of its own.
claim never uses Plan.give_year except [committee.schedule, advice.follow_advice]
claim never uses Plan.defer except [committee.defer, advice.follow_advice, trimming.make_cuts]

// Only the advice's trial plans may skip give_year, or a deferred repair could miss its return.
claim never uses Plan.schedule except [Plan.give_year, advice.advice_for]

// Nor may a budget be set without looking for the repairs that a raise brings back.
claim never uses Plan.set_budget except [budgeting.change_budget]

// A danger is only struck out, or made less urgent, after a yes.
claim before committee.strike(defect) {
  defect.urgency != :dangerous or dialog.confirm returned true
}

claim before committee.save_amendment(original, amended) {
  original.urgency != :dangerous or amended.urgency == :dangerous or dialog.confirm returned true
}

claim never uses Revisions.strike_out except [committee.strike]
claim never uses Revisions.amend except [committee.save_amendment]

claim before committee.clear_plan() { dialog.confirm returned true }

view Page() {
  <div class="page" on.keydown={commands.press(event)}>
    <Masthead/>
    <main>
      <tabs.Panel id="screens" class="screen" key={screens.showing}>
        match screens.showing {
          :meeting => <Meeting/>
          :register => <Register/>
          :program => <Program/>
        }
      </tabs.Panel>
    </main>
    if screens.is_help_open { <Help on.close={screens.show_help(false)}/> }
    if screens.open_form is some(purpose) { <DefectForm purpose={purpose}/> }
    <Textures/>
    <dialog.ConfirmDialog/>
    <tooltips.Tooltips/>
  </div>
}

view Masthead() {
  <header class="masthead">
    <hgroup>
      <h1>"While the Scaffold Stands"</h1>
      <p>"Wendmouth Cathedral · survey of the south side"</p>
    </hgroup>
    <tabs.Tabs
      id="screens"
      class="screens"
      aria-label="Screens"
      items={Screen.all}
      selected={screens.showing}
      on.select={screens.show(value)}
    >
      view label(screen) { {screen.label} }
    </tabs.Tabs>
    <div class="tools">
      <Tool label="Undo" disabled={not committee.can_undo} on.click={committee.undo()}>
        <Icon name={icons.undo_2}/>
      </Tool>
      <Tool label="Redo" disabled={not committee.can_redo} on.click={committee.redo()}>
        <Icon name={icons.redo_2}/>
      </Tool>
      <Tool label="Start over" disabled={committee.is_untouched} on.click={committee.start_over()}>
        <Icon name={icons.eraser}/>
      </Tool>
      <Tool label="How it works" on.click={screens.show_help(true)}>
        <Icon name={icons.circle_question_mark}/>
      </Tool>
    </div>
  </header>
}

view Tool(label: Str, children: view(), ...button) {
  <button class="ghost icon" aria-label={label} data-tip={label} ...>children()</button>
}

import icons { Icon }
import widgets/dialog
import widgets/tabs
import widgets/tooltips
import ./committee
import ./drawing/cathedral { Textures }
import ./meeting/meeting { Meeting }
import ./program/program { Program }
import ./register { Register }
import ./screens { Screen }

view Page() {
  <div class="page">
    <header class="masthead">
      <hgroup>
        <h1>"While the Scaffold Stands"</h1>
        <p>"Wendmouth Cathedral · survey of the south side"</p>
      </hgroup>
      <tabs.Tabs
        id="screens"
        class="screens"
        aria-label="Screens"
        items={Screen.all}
        selected={screens.showing}
        on.select={screens.show(value)}
      >
        view label(screen) { {screen.label} }
      </tabs.Tabs>
      <div class="tools">
        <button
          class="ghost icon"
          aria-label="Undo"
          data-tip="Undo"
          disabled={not committee.can_undo}
          on.click={committee.undo()}
        >
          <Icon name={icons.undo_2}/>
        </button>
        <button
          class="ghost icon"
          aria-label="Redo"
          data-tip="Redo"
          disabled={not committee.can_redo}
          on.click={committee.redo()}
        >
          <Icon name={icons.redo_2}/>
        </button>
      </div>
    </header>
    <main>
      <tabs.Panel id="screens" class="screen" key={screens.showing}>
        match screens.showing {
          :meeting => <Meeting/>
          :register => <Register/>
          :program => <Program/>
        }
      </tabs.Panel>
    </main>
    <Textures/>
    <dialog.ConfirmDialog/>
    <tooltips.Tooltips/>
  </div>
}

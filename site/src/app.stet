import icons { Icon }
import widgets/dialog
import widgets/tooltips
import ./committee
import ./meeting/meeting { Meeting }

view Page() {
  <div class="page">
    <header class="masthead">
      <hgroup>
        <h1>"While the Scaffold Stands"</h1>
        <p>"Wendmouth Cathedral · survey of the south side"</p>
      </hgroup>
      <div class="tools">
        <button
          class="ghost icon"
          aria-label="Undo"
          data-tip="Undo"
          disabled={not committee.can_undo}
          on.click={committee.undo()}
        >
          <Icon name={icons.undo_2}/>
        </button>
        <button
          class="ghost icon"
          aria-label="Redo"
          data-tip="Redo"
          disabled={not committee.can_redo}
          on.click={committee.redo()}
        >
          <Icon name={icons.redo_2}/>
        </button>
      </div>
    </header>
    <main><Meeting/></main>
    <dialog.ConfirmDialog/>
    <tooltips.Tooltips/>
  </div>
}

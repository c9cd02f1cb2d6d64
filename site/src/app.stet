import widgets/tooltips
import ./meeting/meeting { Meeting }

view Page() {
  <div class="page">
    <header class="masthead">
      <hgroup>
        <h1>"While the Scaffold Stands"</h1>
        <p>"Wendmouth Cathedral · survey of the south side"</p>
      </hgroup>
    </header>
    <main><Meeting/></main>
    <tooltips.Tooltips/>
  </div>
}

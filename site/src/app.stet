import widgets/tooltips
import ./preview { Preview }

view Page() {
  <div class="app">
    <header class="masthead">
      <h1><b>"["</b>"Bracketed"<b>"]"</b>" Treaty Text"</h1>
    </header>
    <main><Preview/></main>
    <tooltips.Tooltips/>
  </div>
}

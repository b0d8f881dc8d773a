// A bench for revising a plant group, which shows what each decision does to its names.
import widgets/tooltips
import ./dock { Dock }
import ./ghost { Ghost }
import ./outline { Outline }
import ./toolbar { Toolbar }

view Page() {
  <div class="app">
    <header class="masthead">
      <h1>"Lumping " <i>"&"</i> " Splitting"</h1>
      <p>"A name goes wherever its type specimen goes."</p>
      <Toolbar/>
    </header>
    <main><Bench/></main>
    <Ghost/>
    <tooltips.Tooltips/>
  </div>
}

// The tabindex keeps the focus nearby when a move takes away the control that had it.
view Bench() {
  <div class="bench" tabindex="-1">
    <Outline/>
    <Dock/>
  </div>
}

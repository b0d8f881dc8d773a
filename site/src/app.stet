// A bench for revising a plant group, which shows what each decision does to its names.
import ./outline { Outline }

view Page() {
  <div class="app">
    <header class="masthead">
      <h1>"Lumping " <i>"&"</i> " Splitting"</h1>
      <p>"A name goes wherever its type specimen goes."</p>
    </header>
    <main><Outline/></main>
  </div>
}

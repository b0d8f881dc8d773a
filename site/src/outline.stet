// The classification: genera, the species in them, and the sheets in those.
import ./desk
import ./move_menus { GroupMenu }
import ./name_text { Cited, Title }
import ./rules/naming
import ./rules/status { status }
import ./rules/taxa { Taxon }
import ./sheets { Sheets }

pub view Outline() {
  <div class="outline">
    <Unsorted/>
    <div class="genera">
      for genus in desk.genera { <Genus genus={genus}/> }
    </div>
  </div>
}

view Unsorted() {
  live specimens = desk.revision.unsorted()

  <section class="unsorted">
    <h2>"Unsorted"</h2>
    <Sheets specimens={@specimens}/>
    if @specimens.is_empty() { <p>"Sheets that you can't place yet go here."</p> }
  </section>
}

view Genus(genus: Taxon) {
  <section class="genus">
    <header>
      <h2><Title taxon={genus}/></h2>
      <GroupMenu taxon={genus}/>
    </header>
    <Names taxon={genus}/>
    for species in desk.species if species.is_within(genus.group) { <Species species={species}/> }
  </section>
}

view Species(species: Taxon) {
  <article class="species" class.is-nameless={not species.is_named()}>
    <header>
      <h3><Title taxon={species}/></h3>
      <GroupMenu taxon={species}/>
    </header>
    <Names taxon={species}/>
    <Sheets specimens={species.members}/>
  </article>
}

// Why a group has no name, and the names in it that aren't accepted.
view Names(taxon: Taxon) {
  live others = naming.names_in(desk.revision, taxon.group)
    .filter(name => name.spelling != taxon.outcome.spelling())
    .sorted_by(name => name.date.earliest())

  if taxon.why_nameless() is some(reason) { <p class="why">{reason}</p> }
  if not @others.is_empty() {
    <ul class="others">
      for name in @others {
        fate = status(desk.revision, name)
        <li>
          if fate is :unplaced(_) { "? " } else { "= " }
          <Cited name={name}/>
          if fate is :synonym(_, _) {
            <small>" · {fate.note()}"</small>
          } else if naming.bar(desk.revision, name, naming.genus_above(desk.revision, taxon.group))
              is some(bar) {
            <small>" · {bar.note()}"</small>
          }
        </li>
      }
    </ul>
  }
}

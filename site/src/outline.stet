// The classification: genera, the species in them, and the sheets in those.
import browser
import icons { Icon }
import ./desk
import ./group_names { GroupNames }
import ./hand
import ./move_menus { GroupMenu }
import ./name_text { Title }
import ./rules/moves { Target }
import ./rules/taxa { Taxon }
import ./sheets { Sheets }
import ./specimen_form

pub view Outline() {
  <div
    class="outline"
    class.is-dragging={hand.held is not none}
    on.mount={hand.work_on(element)}
    on.touchmove={if hand.held is not none { event.prevent_default() }}
  >
    <div class="rail">
      <Unsorted/>
      <DropZone target={:new_genus} class="vacancy">"Drop here for a new genus"</DropZone>
    </div>
    <div class="genera">
      for genus in desk.genera { <Genus genus={genus}/> }
      if desk.genera.is_empty() { <FirstSteps/> }
    </div>
  </div>
}

view FirstSteps() {
  <div class="empty first-steps">
    <p>
      "Nothing is grouped yet. Add your specimens, drag one to start a genus, and enter the names whose types they are."
    </p>
    <button class="primary" on.click={specimen_form.add()}>"Add a specimen"</button>
  </div>
}

view Unsorted() {
  live specimens = desk.revision.unsorted()

  <DropZone target={:unsorted} class="unsorted">
    <h2>"Unsorted"</h2>
    <Sheets specimens={@specimens}/>
    if @specimens.is_empty() { <p>"Sheets that you can't place yet go here."</p> }
  </DropZone>
}

view Genus(genus: Taxon) {
  <DropZone target={:into(genus.group)} class="genus">
    <Heading taxon={genus}><h2><Title taxon={genus}/></h2></Heading>
    <GroupNames taxon={genus}/>
    for species in desk.species if species.is_within(genus.group) { <Species species={species}/> }
    <div class="vacancy">
      match hand.held {
        some(:whole(:species(_))) => "Drop here to transfer it to this genus"
        some(:whole(:genus(_))) => "Drop here to lump the two genera"
        else => "Drop sheets here for a new species"
      }
    </div>
  </DropZone>
}

view Species(species: Taxon) {
  <DropZone
    target={:into(species.group)}
    class="species"
    class.is-nameless={not species.is_named()}
  >
    <Heading taxon={species}><h3><Title taxon={species}/></h3></Heading>
    <GroupNames taxon={species}/>
    <Sheets specimens={species.members}/>
  </DropZone>
}

view DropZone(target: Target, children: view(), ...section) {
  <section data-drop={hand.drop_key(target)} class.is-over={hand.is_over(target)} ...>
    children()
  </section>
}

// A finger on the grip drags at once. Elsewhere it has to rest first, since it may be scrolling.
view Heading(taxon: Taxon, children: view()) {
  <header>
    <span class="grip" on.pointerdown={hand.press(:whole(taxon.group), event, on_handle: true)}>
      <Icon name={icons.grip_vertical}/>
    </span>
    <div class="title" key={taxon.title()} on.pointerdown={hand.press(:whole(taxon.group), event)}>
      children()
    </div>
    <GroupMenu taxon={taxon}/>
  </header>
}

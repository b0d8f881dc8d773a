// Specimens, drawn as herbarium sheets. A type wears its names, so they're seen to travel with it.
import ./desk
import ./hand
import ./plant { Plant }
import ./rules/names { Name }
import ./rules/specimens { Specimen }
import ./selection

pub view Sheets(specimens: [Specimen]) {
  <ul class="sheets">
    for specimen in specimens { <li><SheetButton specimen={specimen}/></li> }
  </ul>
}

view SheetButton(specimen: Specimen) {
  <button
    id="sheet-{Int(specimen.id)}"
    class="plain"
    class.in-hand={hand.held?.carries(specimen) else false}
    aria-label={specimen.sheet.label}
    aria-pressed={selection.ids.has(specimen.id)}
    data-tip={description(specimen)}
    on.pointerdown={hand.press(:sheets(selection.picked_up_with(specimen.id)), event)}
    on.click={selection.toggle(specimen.id)}
  >
    <SheetFace specimen={specimen}/>
  </button>
}

fn description(specimen: Specimen) -> Text {
  sheet = specimen.sheet
  var text = "Leaves {sheet.leaf.name}, flowers {sheet.flower.name}."
  if sheet.locality != "" { text += " From {sheet.locality}." }
  if sheet.folder != "" { text += " Filed under {sheet.folder}." }
  for name in desk.revision.names_typified_by(specimen.id) { text += " Type of {name.cited()}." }
  text
}

pub view SheetFace(specimen: Specimen) {
  live tags = tags_for(desk.revision.names_typified_by(specimen.id))

  <span class="specimen" class.is-type={not @tags.is_empty()}>
    <Plant seed={Int(specimen.id)} leaf={specimen.sheet.leaf} flower={specimen.sheet.flower}/>
    <span class="collector">{specimen.sheet.label}</span>
    for name in @tags {
      <span class="tag" class.of-genus={name.is_genus()}>
        {name.spelling.epithet else name.spelling.genus}
      </span>
    }
  </span>
}

// An epithet gets one tag, however many genera it has been published in.
fn tags_for(names: [Name]) -> List<Name> {
  var tags = List<Name>()
  for name in names.sorted_by(it => it.is_genus()) {
    if not tags.any(tag => tag.is_pairing_of(name)) { tags.push(name) }
  }

  tags
}

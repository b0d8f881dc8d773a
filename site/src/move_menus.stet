// Every move that a drag can make, as menus for a keyboard or a small screen.
import icons { Icon }
import widgets/menus { Menu, MenuItem, Submenu }
import ./decisions
import ./desk
import ./name_form
import ./rules/moves { Load, Move, Target }
import ./rules/naming
import ./rules/taxa { Taxon }
import ./selection

pub view GroupMenu(taxon: Taxon) {
  load = Load.whole(taxon.group)

  <Menu class="ghost icon small" aria-label="Actions for {taxon.title()}">
    view label() { <Icon name={icons.ellipsis}/> }
    if taxon.group is :genus(_) {
      <Destinations words="Lump with" load={load} taxa={desk.genera}/>
    } else {
      <Destinations words="Lump with" load={load} taxa={desk.species}/>
      <Destinations words="Transfer to" load={load} taxa={desk.genera}/>
      <MoveItem load={load} target={:new_genus}>"Make a new genus"</MoveItem>
    }
    <MoveItem load={load} target={:unsorted}>"Move to Unsorted"</MoveItem>
    <NamesToEdit taxon={taxon}/>
  </Menu>
}

view NamesToEdit(taxon: Taxon) {
  live names = naming.names_in(desk.revision, taxon.group)

  <Submenu disabled={@names.is_empty()}>
    view label() { "Edit or protect a name" }
    for name in @names {
      <MenuItem on.click={name_form.correct(name)}><i>{name.spelling.text()}</i></MenuItem>
    }
  </Submenu>
}

pub view SelectionMenu() {
  load = Load.sheets(selection.ids)

  <Menu id="move-selection" class="primary small">
    view label() { "Move" <Icon name={icons.chevron_up}/> }
    <Destinations words="Into a species" load={load} taxa={desk.species}/>
    <Destinations words="As a new species of" load={load} taxa={desk.genera}/>
    <MoveItem load={load} target={:new_genus}>"As a new genus"</MoveItem>
    <MoveItem load={load} target={:unsorted}>"To Unsorted"</MoveItem>
  </Menu>
}

view Destinations(words: Str, load: Load, taxa: [Taxon]) {
  <Submenu disabled={taxa.is_empty()}>
    view label() { {words} }
    for taxon in taxa {
      <MoveItem load={load} target={:into(taxon.group)}>
        if taxon.is_named() { <i>{taxon.title()}</i> } else { {taxon.title()} }
      </MoveItem>
    }
  </Submenu>
}

view MoveItem(load: Load, target: Target, children: view()) {
  live move = Move { load, target }

  <MenuItem disabled={desk.revision.after(@move) is none} on.click={decisions.make(@move)}>
    children()
  </MenuItem>
}

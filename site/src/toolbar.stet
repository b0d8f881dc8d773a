// The buttons at the top of the page.
import icons { Icon }
import widgets/menus { Menu, MenuItem }
import ./desk
import ./file_menu { FileMenu }
import ./help { Help }
import ./name_form
import ./name_index { NameIndex }
import ./rules/drafts { NameDraft }
import ./specimen_form

pub view Toolbar() {
  var shows_names = false
  var shows_help = false

  <div class="toolbar">
    <button
      class="ghost icon"
      aria-label="Undo"
      data-tip="Undo"
      disabled={not desk.can_undo}
      on.click={desk.undo()}
    >
      <Icon name={icons.undo_2}/>
    </button>
    <button
      class="ghost icon"
      aria-label="Redo"
      data-tip="Redo"
      disabled={not desk.can_redo}
      on.click={desk.redo()}
    >
      <Icon name={icons.redo_2}/>
    </button>
    <Menu class="ghost" aria-label="Add">
      view label() {
        <Icon name={icons.plus}/> <span class="wide-only">"Add"</span>
      }
      <MenuItem on.click={specimen_form.add()}>"A specimen…"</MenuItem>
      <MenuItem
        disabled={desk.revision.specimens.is_empty()}
        on.click={name_form.enter(NameDraft {})}
      >
        "A name…"
      </MenuItem>
    </Menu>
    <button class="ghost" aria-label="All names" on.click={@shows_names = true}>
      <Icon name={icons.tags}/> <span class="wide-only">"All names"</span>
    </button>
    <FileMenu/>
    <button class="ghost" aria-label="How it works" on.click={@shows_help = true}>
      <Icon name={icons.book_open}/> <span class="wide-only">"How it works"</span>
    </button>
  </div>
  if @shows_help { <Help on.close={@shows_help = false}/> }
  if @shows_names { <NameIndex on.close={@shows_names = false}/> }
}

// The strip under the outline, which has what can be done with the selection, or else what the
// latest decision did.
import ./desk
import ./move_menus { SelectionMenu }
import ./name_form
import ./rules/drafts { NameDraft }
import ./rules/effects { Effect }
import ./saving
import ./selection
import ./specimen_form

pub view Dock() {
  <div class="dock">
    if saving.is_unreadable {
      shown = if saving.is_example { "the example" } else { "the last one that could" }
      <p class="alert warning" role="alert">
        <span>
          <span>"Your saved revision couldn't be read, so this is {shown}."</span>
          " The File menu can download that save."
        </span>
      </p>
    }
    if not selection.ids.is_empty() { <Selection/> }
    <div class="news" role="status" hidden={not selection.ids.is_empty()}>
      if desk.news is some(news) {
        <strong>{news.decision}</strong>
        <Effects effects={news.effects}/>
      } else {
        <strong>"Drag a sheet, a species or a genus onto another group."</strong>
        <p>
          "A sheet with a red tag is a type, and carries that name with it. The oldest name in a group wins."
        </p>
      }
    </div>
  </div>
}

view Selection() {
  <div class="selection row">
    <strong>"{effects.load_title(desk.revision, :sheets(selection.ids))} selected"</strong>
    <SelectionMenu/>
    if selection.ids is [only] and desk.revision.specimen(only) is some(specimen) {
      <button class="small" on.click={specimen_form.correct(specimen)}>"Edit…"</button>
      <button
        class="small"
        on.click={name_form.enter(NameDraft { type_label: specimen.sheet.label })}
      >
        "Make it a type…"
      </button>
    }
    <button class="ghost small end" on.click={selection.clear()}>"Deselect"</button>
  </div>
}

pub view Effects(effects: [Effect]) {
  <ul class="effects">
    for at, effect in effects key at {
      <li>
        if effect.subject is some(name) { <i>{name.text()}</i> " " }
        {effect.words}
        if effect.object is some(name) { " " <i>{name.text()}</i> }
        "{effect.ending}."
      </li>
    }
    if effects.is_empty() { <li>"No name changes."</li> }
  </ul>
}

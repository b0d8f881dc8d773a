// The dialog in which a table is pasted or chosen, previewed, and then imported.
import browser
import uploads
import widgets/dialog
import widgets/toasts
import ./decisions
import ./desk
import ./import_preview { ImportPreview }
import ./rules/imports { Preview }
import ./rules/spreadsheet

const stale_warning = "The revision has changed since that preview, perhaps in another tab, so nothing was imported. Here is a fresh one."

pub view ImportDialog(on.close) {
  var pasted = ""
  var source = ""  // The text that's previewed, which may have come from a file.
  var problem: Text? = none

  // It doesn't follow the revision, or it could change under a botanist who had already read it.
  var preview: Preview? = none

  fn look_at(text: Text) {
    found = spreadsheet.read(text) catch unreadable {
      @problem = unreadable.message()
      return
    }

    if @preview is none { Window.focus("import-preview") }
    (@source, @preview, @problem) = (text, imports.preview(desk.revision, found), none)
  }

  action open_first(files: List<File>) {
    restart if running

    if await Files.read_text(files.first() else return) is some(text) {
      look_at(text)
    } else {
      @problem =
        "That file couldn't be read as UTF-8 text. Save it as “CSV UTF-8”, or paste its cells."
    }
  }

  fn carry_out() {
    shown = copy @preview else return
    decisions.carry_out(shown) catch _ {
      look_at(@source)
      @problem = stale_warning
      return
    }

    if shown.after == shown.before { toasts.show("That table had nothing to add or correct.") }
    on.close()
  }

  <dialog.AlertDialog class="importing" aria-label="Import a table" on.close={on.close()}>
    <h2>"Import a table"</h2>
    if @preview is some(shown) {
      <ImportPreview preview={shown}/>
    } else {
      <Sources pasted={edit @pasted} on.preview={look_at(@pasted)} on.files={open_first(value)}/>
    }
    if @problem is some(message) { <p class="alert danger" role="alert">{message}</p> }
    <footer>
      if @preview is not none {
        <button class="ghost back" on.click={(@preview, @problem) = (none, none)}>"Back"</button>
      }
      <button on.click={on.close()}>"Cancel"</button>
      if @preview is some(shown) {
        <button class="primary" disabled={shown.after is none} on.click={carry_out()}>
          "Import"
        </button>
      }
    </footer>
  </dialog.AlertDialog>
}

// The field is outside the drop zone, which would take the picture that's copied with Excel's
// cells.
view Sources(edit pasted: Text, on.preview, on.files: List<File>) {
  <label>
    "Cells from a spreadsheet"
    <textarea
      aria-label="Cells from a spreadsheet"
      autofocus
      spellcheck="false"
      wrap="off"
      value={edit @pasted}
    ></textarea>
    <small>
      "Paste them with their headings: label, locality, folder and species for specimens, or name, author, date, type and standing for names."
    </small>
  </label>
  <div>
    <button class="primary" disabled={@pasted.is_blank()} on.click={on.preview()}>"Preview"</button>
  </div>
  <uploads.DropZone class="empty" on.files={on.files(value)}>
    <p>"If the table is in a CSV file, drop it here, or"</p>
    <uploads.FileButton accept=".csv,.tsv,.txt" multiple={false} on.files={on.files(value)}>
      "Choose a file"
    </uploads.FileButton>
  </uploads.DropZone>
}

// Taking the work out of the page, and bringing other work in.
import browser
import icons { Icon }
import json
import uploads
import widgets/dialog
import widgets/menus { Menu, MenuItem }
import widgets/toasts
import ./decisions
import ./desk
import ./import_dialog { ImportDialog }
import ./rules/downloads
import ./rules/example
import ./rules/report
import ./rules/revision { Revision }
import ./saving

const undo_warning: Text = "Undo can bring back the present one until you leave the page, work in another tab or make {desk.most_undo_steps} more changes. To keep it, save it to a file first."

var is_choosing_file = false
var is_importing = false
var problem: Text? = none

pub view FileMenu() {
  <Menu class="ghost" aria-label="File">
    view label() {
      <Icon name={icons.folder_open}/> <span class="wide-only">"File"</span>
    }
    <MenuItem on.click={download("checklist.txt", report.text(desk.revision))}>
      "Download the report"
    </MenuItem>
    <MenuItem on.click={copy_report()}>"Copy the report"</MenuItem>
    <hr/>
    <MenuItem on.click={@is_importing = true}>"Import a table…"</MenuItem>
    <MenuItem on.click={download("specimens.csv", downloads.specimens_table(desk.revision))}>
      "Download the specimens as a table"
    </MenuItem>
    <MenuItem on.click={download("names.csv", downloads.names_table(desk.revision))}>
      "Download the names as a table"
    </MenuItem>
    <hr/>
    <MenuItem on.click={download("revision.json", json.encode(desk.revision))}>
      "Save the revision to a file"
    </MenuItem>
    <MenuItem on.click={(@is_choosing_file, @problem) = (true, none)}>"Open a revision…"</MenuItem>
    if saving.has_unread_save {
      <MenuItem
        on.click={if saving.unread_save() is some(text) { download("unreadable.json", text) }}
      >
        "Download the unreadable save"
      </MenuItem>
    }
    <hr/>
    <MenuItem on.click={start_over("Start an empty revision", Revision())}>
      "Start an empty revision"
    </MenuItem>
    <MenuItem on.click={start_over("Restore the example", example.lanternworts())}>
      "Restore the example"
    </MenuItem>
  </Menu>
  if @is_choosing_file { <OpenDialog/> }
  if @is_importing { <ImportDialog on.close={@is_importing = false}/> }
}

view OpenDialog() {
  <dialog.Dialog aria-label="Open a revision" on.close={@is_choosing_file = false}>
    <h2>"Open a revision"</h2>
    <p>"It takes the place of the revision that's open. {undo_warning}"</p>
    <uploads.DropZone class="empty" on.files={open_first(value)}>
      <p>"Drop a file that this page saved, or"</p>
      <uploads.FileButton accept=".json" multiple={false} on.files={open_first(value)}>
        "Choose a file"
      </uploads.FileButton>
    </uploads.DropZone>
    if @problem is some(message) { <p class="alert danger" role="alert">{message}</p> }
    <footer><button on.click={@is_choosing_file = false}>"Cancel"</button></footer>
  </dialog.Dialog>
}

fn download(name: Str, text: Str) { Files.download(File([text], name)) }

action copy_report() {
  skip if running

  if await Clipboard.write(report.text(desk.revision)) {
    toasts.show("The report is copied.", kind: :success)
  } else {
    toasts.show("This browser wouldn't copy the report, but you can download it.", kind: :error)
  }
}

action open_first(files: List<File>) {
  restart if running

  text = await Files.read_text(files.first() else return)
  if not @is_choosing_file { return }
  if text is some(saved) and json.try_decode<Revision>(saved) is some(revision) {
    decisions.open(revision)
    @is_choosing_file = false
  } else {
    @problem = "That isn't a revision that this page saved, or it has been damaged."
  }
}

action start_over(what: Text, revision: Revision) {
  skip if running

  if await dialog.confirm("{what}?", detail: undo_warning, accept: "Start over") {
    decisions.open(revision)
  }
}

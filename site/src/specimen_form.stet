// The dialog in which a specimen is added or corrected.
import ./desk
import ./plant { Plant }
import ./record_dialog { RecordDialog, record_form }
import ./rules/drafts
import ./rules/folders
import ./rules/specimens { Flower, Leaf, Sheet, Specimen }
import ./suggesting { SuggestingField }

live form = record_form<Specimen>()
var draft = Sheet { label: "" }

pub fn add() {
  @draft = Sheet { label: "" }
  @form.open(none)
}

pub fn correct(specimen: Specimen) {
  @draft = specimen.sheet
  @form.open(specimen)
}

fn save() {
  if copy @form.original is some(specimen) {
    sheet = drafts.corrected(specimen.sheet, @draft, desk.revision)
    desk.change(
      "Edit {sheet.label}",
      :specimen(specimen),
      it => it.correct_specimen(specimen.id, sheet),
    )
  } else {
    sheet = drafts.tidied(@draft, desk.revision)
    desk.change("Add {sheet.label} to Unsorted", :nothing, it => { _ = it.add_specimen(sheet) })
  }
}

fn delete(specimen: Specimen) {
  desk.change(
    "Delete {specimen.sheet.label}",
    :specimen(specimen),
    it => it.remove_specimen(specimen.id),
  )
}

pub view SpecimenForm() {
  if not @form.is_open { return }
  <RecordDialog
    form={@form}
    title={if @form.original is none { "Add a specimen" } else { "Edit a specimen" }}
    on.save={@form.attempt(() => save())}
    on.delete={@form.attempt(() => delete(value))}
  >
    <label>
      "Collector and number" <input autofocus placeholder="Ashby 12" value={edit @draft.label}/>
    </label>
    <label>"Locality" <input value={edit @draft.locality}/></label>
    <SuggestingField
      label="Folder"
      hint="The label of the folder that it's in today. Leave it empty if it isn't filed."
      text={edit @draft.folder}
      choices={folders.in_use(desk.revision).values()}
    />
    <Looks/>
  </RecordDialog>
}

view Looks() {
  <div class="looks">
    <label>
      "Leaves"
      <select value={edit @draft.leaf}>
        for leaf in Leaf.all { <option value={leaf.name}>{leaf.name}</option> }
      </select>
    </label>
    <label>
      "Flowers"
      <select value={edit @draft.flower}>
        for flower in Flower.all { <option value={flower.name}>{flower.name}</option> }
      </select>
    </label>
    <div class="pressed">
      <Plant
        seed={@form.original.map(it => Int(it.id)) else 0}
        leaf={@draft.leaf}
        flower={@draft.flower}
      />
    </div>
  </div>
}

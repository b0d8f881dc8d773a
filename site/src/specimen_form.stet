// The dialog in which a specimen is added or corrected.
import ./desk
import ./plant { Plant }
import ./record_dialog { RecordDialog }
import ./rules/drafts { Mistake }
import ./rules/folders
import ./rules/revision { Refusal }
import ./rules/specimens { Flower, Leaf, Sheet, Specimen }
import ./suggesting { SuggestingField }

var is_open = false
var draft = Sheet { label: "" }
var original: Specimen? = none
var problem: Text? = none

pub fn add() {
  (@is_open, @draft, @original, @problem) = (true, Sheet { label: "" }, none, none)
}

pub fn correct(specimen: Specimen) {
  (@is_open, @draft, @original, @problem) = (true, specimen.sheet, specimen, none)
}

fn save() {
  if copy @original is some(specimen) {
    sheet = drafts.corrected(specimen.sheet, @draft, desk.revision)
    desk.change(
      "Edit {sheet.label}",
      :specimen(specimen),
      it => it.correct_specimen(specimen.id, sheet),
    )
  } else {
    sheet = drafts.tidied(@draft, desk.revision)
    desk.change("Add {sheet.label} to Unsorted", :nothing, it => { _ = it.add_specimen(sheet) })
  }

  @is_open = false
}

fn submit() {
  save() catch error {
    @problem = match error {
      Mistake(mistake) => mistake.message
      Refusal(refusal) => refusal.message()
    }
  }
}

fn delete() {
  specimen = copy @original else return
  desk.change(
    "Delete {specimen.sheet.label}",
    :specimen(specimen),
    it => it.remove_specimen(specimen.id),
  ) catch refusal {
    @problem = refusal.message()
    return
  }

  @is_open = false
}

pub view SpecimenForm() {
  if not @is_open { return }
  <RecordDialog
    title={if @original is none { "Add a specimen" } else { "Edit a specimen" }}
    problem={@problem}
    can_delete={@original is not none}
    on.save={submit()}
    on.delete={delete()}
    on.close={@is_open = false}
  >
    <label>
      "Collector and number" <input autofocus placeholder="Ashby 12" value={edit @draft.label}/>
    </label>
    <label>"Locality" <input value={edit @draft.locality}/></label>
    <SuggestingField
      label="Folder"
      hint="The label of the folder that it's in today. Leave it empty if it isn't filed."
      text={edit @draft.folder}
      choices={folders.in_use(desk.revision).values()}
    />
    <Looks/>
  </RecordDialog>
}

view Looks() {
  <div class="looks">
    <label>
      "Leaves"
      <select value={edit @draft.leaf}>
        for leaf in Leaf.all { <option value={leaf.name}>{leaf.name}</option> }
      </select>
    </label>
    <label>
      "Flowers"
      <select value={edit @draft.flower}>
        for flower in Flower.all { <option value={flower.name}>{flower.name}</option> }
      </select>
    </label>
    <div class="pressed">
      <Plant
        seed={@original.map(it => Int(it.id)) else 0}
        leaf={@draft.leaf}
        flower={@draft.flower}
      />
    </div>
  </div>
}

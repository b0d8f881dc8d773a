// The dialog in which a name is entered or corrected.
import locale
import ./desk
import ./record_dialog { RecordDialog, record_form }
import ./rules/drafts { NameDraft }
import ./rules/names { Name, Standing }
import ./rules/premises
import ./rules/taxa { Taxon }
import ./suggesting { SuggestingField }

live form = record_form<Name>()
var draft = NameDraft {}

pub fn enter(start: NameDraft) {
  @draft = start
  @form.open(none)
}

pub fn enter_for(taxon: Taxon) {
  year = locale.local_date(Clock.now())?.year else panic("today has a date")
  enter(NameDraft.for_taxon(desk.revision, taxon, year))
}

pub fn correct(name: Name) {
  @draft = NameDraft.of_name(desk.revision, name)
  @form.open(name)
}

fn save() {
  citation = @draft.citation()
  if copy @form.original is some(name) {
    desk.change(
      "Edit {name.spelling.text()}",
      premises.of_correction(desk.revision, name, citation.spelling),
      it => it.correct_name(name.id, citation),
    )
  } else {
    specimen = @draft.type_in(desk.revision)
    desk.change(
      "Enter {citation.spelling.text()}",
      :specimen(specimen),
      it => it.add_name(citation, specimen.id),
    )
  }
}

fn delete(name: Name) {
  desk.change("Delete {name.spelling.text()}", :names([name]), it => it.remove_name(name.id))
}

pub view NameForm() {
  if not @form.is_open { return }
  <RecordDialog
    form={@form}
    title={if @form.original is none { "Enter a name" } else { "Edit a name" }}
    on.save={@form.attempt(() => save())}
    on.delete={@form.attempt(() => delete(value))}
  >
    <Fields/>
  </RecordDialog>
}

table explained(standing: Standing) -> Str {
  :ordinary  => "Ordinary: goes by its date"
  :protected => "Protected: beats any ordinary name"
  :rejected  => "Rejected: can never be accepted"
}

// How many species' names would follow if the form were saved as it is.
fn respelled_count() -> Int {
  name = @form.original else return 0
  now = @draft.parsed_spelling() else return 0
  desk.revision.followers(name.spelling, now).size
}

view Fields() {
  live respelled = respelled_count()

  <label>
    "Name"
    <input aria-label="Name" spellcheck="false" autofocus value={edit @draft.spelling}/>
    <small>"As it was published: one word for a genus, or two for a species."</small>
  </label>
  if @respelled > 0 {
    <p class="alert" role="status">
      "{@respelled.with_noun("species name", "species names")} will be respelled too."
    </p>
  }
  <div class="columns" style.--column-width="8rem">
    <label>"Author" <input value={edit @draft.author}/></label>
    <label>"Date" <input placeholder="1843 or 1843-05-21" value={edit @draft.date}/></label>
  </div>
  if @form.original is none {
    <SuggestingField
      label="Type specimen"
      hint="The name is tied to this sheet for good."
      text={edit @draft.type_label}
      choices={desk.revision.specimens.map(it => it.sheet.label)}
    />
  } else {
    <p>"Its type is " <strong>{@draft.type_label}</strong> ", and that can't be changed."</p>
  }
  <label>
    "Standing"
    <select value={edit @draft.standing}>
      for standing in Standing.all {
        <option value={standing.name}>{explained(standing)}</option>
      }
    </select>
  </label>
}

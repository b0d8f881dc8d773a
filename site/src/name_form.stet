// The dialog in which a name is entered or corrected.
import locale
import ./desk
import ./record_dialog { RecordDialog }
import ./rules/drafts { Mistake, NameDraft }
import ./rules/names { Name, Standing }
import ./rules/premises
import ./rules/revision { Refusal }
import ./rules/taxa { Taxon }
import ./suggesting { SuggestingField }

var is_open = false
var draft = NameDraft {}
var original: Name? = none
var problem: Text? = none

pub fn enter(start: NameDraft) {
  (@is_open, @draft, @original, @problem) = (true, start, none, none)
}

pub fn enter_for(taxon: Taxon) {
  year = locale.local_date(Clock.now())?.year else panic("today has a date")
  enter(NameDraft.for_taxon(desk.revision, taxon, year))
}

pub fn correct(name: Name) {
  enter(NameDraft.of_name(desk.revision, name))
  @original = name
}

fn save() {
  citation = @draft.citation()
  if copy @original is some(name) {
    desk.change(
      "Edit {name.spelling.text()}",
      premises.of_correction(desk.revision, name, citation.spelling),
      it => it.correct_name(name.id, citation),
    )
  } else {
    specimen = @draft.type_in(desk.revision)
    desk.change(
      "Enter {citation.spelling.text()}",
      :specimen(specimen),
      it => it.add_name(citation, specimen.id),
    )
  }

  @is_open = false
}

fn submit() {
  save() catch error {
    @problem = match error {
      Mistake(mistake) => mistake.message
      Refusal(refusal) => refusal.message()
    }
  }
}

fn delete() {
  name = copy @original else return
  desk.change(
    "Delete {name.spelling.text()}",
    :names([name]),
    it => it.remove_name(name.id),
  ) catch refusal {
    @problem = refusal.message()
    return
  }

  @is_open = false
}

pub view NameForm() {
  if not @is_open { return }
  <RecordDialog
    title={if @original is none { "Enter a name" } else { "Edit a name" }}
    problem={@problem}
    can_delete={@original is not none}
    on.save={submit()}
    on.delete={delete()}
    on.close={@is_open = false}
  >
    <Fields/>
  </RecordDialog>
}

table explained(standing: Standing) -> Str {
  :ordinary  => "Ordinary: goes by its date"
  :protected => "Protected: beats any ordinary name"
  :rejected  => "Rejected: can never be accepted"
}

// How many species' names would follow if the form were saved as it is.
fn respelled_count() -> Int {
  name = @original else return 0
  now = @draft.parsed_spelling() else return 0
  desk.revision.followers(name.spelling, now).size
}

view Fields() {
  live respelled = respelled_count()

  <label>
    "Name"
    <input aria-label="Name" spellcheck="false" autofocus value={edit @draft.spelling}/>
    <small>"As it was published: one word for a genus, or two for a species."</small>
  </label>
  if @respelled > 0 {
    <p class="alert" role="status">
      "{@respelled.with_noun("species name", "species names")} will be respelled too."
    </p>
  }
  <div class="columns" style.--column-width="8rem">
    <label>"Author" <input value={edit @draft.author}/></label>
    <label>"Date" <input placeholder="1843 or 1843-05-21" value={edit @draft.date}/></label>
  </div>
  if @original is none {
    <SuggestingField
      label="Type specimen"
      hint="The name is tied to this sheet for good."
      text={edit @draft.type_label}
      choices={desk.revision.specimens.map(it => it.sheet.label)}
    />
  } else {
    <p>"Its type is " <strong>{@draft.type_label}</strong> ", and that can't be changed."</p>
  }
  <label>
    "Standing"
    <select value={edit @draft.standing}>
      for standing in Standing.all {
        <option value={standing.name}>{explained(standing)}</option>
      }
    </select>
  </label>
}

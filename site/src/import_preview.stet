// What an import would do, or the rows that stand in its way.
import fields
import extra/data_table { column }
import ./dock { Effects }
import ./rules/effects
import ./rules/entries { Entry }
import ./rules/imports { Preview }

data Note { row: Int, title: Text, words: Text }
pub Note is fields.Fields

pub view ImportPreview(preview: Preview) {
  live bad = preview.bad()
  live corrected = preview.corrected()
  live forecast = preview.after.map(after => effects.between(preview.before, after))

  title = if preview.subject == :specimens { "Label" } else { "Name" }

  <div id="import-preview" class="preview" tabindex="-1">
    if not @bad.is_empty() {
      <p class="alert danger" role="alert">
        "Nothing can be imported until {@bad.size.with_noun("bad row is", "bad rows are")} mended."
      </p>
      <Notes label="Bad rows" title={title} words="Reason" entries={@bad}/>
    }
    if not preview.multiline_rows.is_empty() { <SeveralLines rows={preview.multiline_rows}/> }
    <h3>
      if @bad.is_empty() { "Rows of {preview.subject.name}" } else { "The other rows" }
    </h3>
    <dl class="stats">
      <Count label="To add" count={preview.added()}/>
      <Count label="To correct" count={@corrected.size}/>
      <Count label="Unchanged" count={preview.unchanged()}/>
      if preview.subject == :specimens {
        <Count label="Left in Unsorted" count={preview.left_unsorted}/>
      }
    </dl>
    if not preview.ignored.is_empty() {
      <p class="ignored"><strong>"Ignored columns: "</strong> {preview.ignored.join(", ")}</p>
    }
    if not @corrected.is_empty() {
      <Notes label="Corrections" title={title} words="Correction" entries={@corrected}/>
    }
    if @forecast is some(foreseen) {
      <h3>"What would happen to the names"</h3>
      <div class="foreseen" tabindex="0"><Effects effects={foreseen}/></div>
    }
  </div>
}

view SeveralLines(rows: [Int]) {
  numbers = rows.map(row => "{row}").join(", ")

  <p class="alert warning several-lines" tabindex="0">
    <span>
      <strong>
        if rows.size == 1 { "Row {numbers} has" } else { "Rows {numbers} each have" }
        " a cell of several lines."
      </strong>
      " If it begins with a stray quote, such as a ditto mark, other rows have run into it and won't be imported."
    </span>
  </p>
}

view Count(label: Str, count: Int) {
  <div><dt>{label}</dt><dd>{count.with_commas()}</dd></div>
}

fn note_on(entry: Entry) -> Note {
  words = if entry.verdict is :bad(fault) {
    fault.message()
  } else {
    entry.verdict.corrections().join(" ")
  }

  Note { row: entry.row, title: entry.title, words }
}

view Notes(label: Str, title: Str, words: Str, entries: [Entry]) {
  live columns = [
    column("row", "Row", sortable: false, width: 64),
    column("title", title, sortable: false, width: 190, cell_class: "wrap"),
    column("words", words, sortable: false, cell_class: "wrap"),
  ]
  live notes = entries.map(note_on)
  live table = data_table.table(@notes, note => "{note.row}", @columns, is_paged: false)

  <data_table.Table table={@table} label={label} style.max-height="17.5rem"/>
}

// Every entered name in one table, to search, sort and edit.
import fields
import icons { Icon }
import extra/data_table { DataTable, column }
import widgets/dialog
import ./desk
import ./name_form
import ./rules/names { Name, NameId }
import ./rules/status { status }

data Row {
  id: Int,
  name: Text,
  author: Text,
  date: Text,
  specimen: Text,
  standing: Text,
  status: Text,
  synonym_of: Text,
}

pub Row is fields.Fields

fn row_for(name: Name) -> Row {
  fate = status(desk.revision, name)
  Row {
    id: Int(name.id),
    name: name.spelling.text(),
    author: name.author,
    date: name.date.as_typed(),
    specimen: desk.revision.type_of(name).sheet.label,
    standing: name.standing.name,
    status: fate.label(),
    synonym_of: if fate is :synonym(of, _) { of.text() } else { "" },
  }
}

fn correct(row: Row) {
  if desk.revision.name(NameId(row.id)) is some(name) { name_form.correct(name) }
}

pub view NameIndex(on.close) {
  live columns = [
    column("name", "Name"),
    column("author", "Author"),
    column("date", "Date"),
    column("specimen", "Type"),
    column("standing", "Standing", filter: true),
    column("status", "Status", filter: true),
    column("synonym_of", "Synonym of"),
  ]
  live rows = desk.revision.names.map(name => row_for(name))
  live table = data_table.table(@rows, row => "{row.id}", @columns, default_sort: "date")

  <dialog.Dialog class="name-index" aria-label="All names" on.close={on.close()}>
    <div class="row">
      <h2>"All names"</h2>
      <button class="ghost icon end" aria-label="Close" on.click={on.close()}>
        <Icon name={icons.x}/>
      </button>
    </div>
    <DataTable table={@table} label="Names" empty="No names have been entered.">
      view cell(row, field) {
        match field {
          "name" => <button class="link" aria-label="Edit {row.name}" on.click={correct(row)}>
            <i>{row.name}</i>
          </button>
          "synonym_of" => <i>{row.synonym_of}</i>
          else => "{@table.cell_text(row, field)}"
        }
      }
    </DataTable>
  </dialog.Dialog>
}

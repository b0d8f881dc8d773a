// The specimens and the names as tables for a spreadsheet, in the order that they were entered.
import ./revision { Revision }
import ./specimens { Group }
import ./spreadsheet
import ./status { status }
import ./taxa

pub fn specimens_table(revision: Revision) -> Text {
  borne = Map.of(taxa.species(revision), it => (it.group, it.outcome.spelling()?.text() else ""))
  rows: List<List<Text>> = revision.specimens.map(it => [
    it.sheet.label,
    it.sheet.locality,
    it.sheet.folder,
    if it.place is some(place) { borne[Group.species(place.species)] } else { "" },
    revision.names_typified_by(it.id).map(name => name.spelling.text()).sorted().join("; "),
  ])

  spreadsheet.write(["label", "locality", "folder", "species", "type of"], rows)
}

pub fn names_table(revision: Revision) -> Text {
  rows: List<List<Text>> = revision.names.map(name => {
    fate = status(revision, name)
    accepted = match fate {
      :accepted => name.spelling.text()
      :synonym(of, _) => of.text()
      :unplaced(_) => ""
    }

    [
      name.spelling.text(),
      name.author,
      name.date.as_typed(),
      name.standing.name,
      revision.type_of(name).sheet.label,
      fate.label(),
      accepted,
    ]
  })

  spreadsheet.write(["name", "author", "date", "standing", "type", "status", "accepted name"], rows)
}

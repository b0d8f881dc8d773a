// Every character that's a space or can't be seen, by Unicode's own lists, in each place where a
// name or a label is typed.
import json
import unicode
import ./downloads
import ./drafts { Mistake, NameDraft }
import ./example { lanternworts }
import ./helpers { expect_no_change, imported, previewed, sheet_id, species_of }
import ./imports { Preview }
import ./revision { Revision }
import ./specimens { Sheet }
import ./spreadsheet

fn characters(property: Str) -> List<Text> {
  ranges = unicode.property_ranges(property) else panic("Unicode has no such list")
  ranges.chunks(2)
    .list()
    .flat_map(it => List.filled_by(it[1] - it[0] + 1, at => "{Char(it[0] + at)}"))
}

// The zero-width ones are spaces by name, though not in Unicode's list.
const spaces: List<Text> = characters("White_Space") + ["\u{200b}", "\u{feff}"]

// U+2800 is a cell of Braille with no dots.
const unseen: List<Text> =
  spaces + ["Cc", "Cf", "Default_Ignorable_Code_Point"].flat_map(characters) + ["\u{2800}"]

// A table of one row, with whatever quotes its cells need.
fn one_row(headings: [Text], row: List<Text>) -> Text { spreadsheet.write(headings, [row]) }

fn faults(it: Preview) -> List<Text> {
  it.entries.filter_map(entry => if entry.verdict is :bad(fault) { fault.message() } else { none })
}

fn scrap(picks: [u16]) -> Text { picks.map(it => unseen[it % unseen.size]).join("") }

test "any kind of space between a name's words is a space, in a form or a table" {
  space = each(spaces)
  typed = "Velmora{each("", " ")}{space}aurea{each("", space)}"
  expect NameDraft { spelling: typed }.parsed_spelling()?.text() == "Velmora aurea"
  expect previewed(lanternworts(), [one_row(["name"], [typed])]).unchanged() == 1
  after = imported(lanternworts(), [one_row(["label", "species"], ["Roe 1", typed])])
  expect after.specimen(sheet_id(after, "Roe 1"))?.place is not none
  expect species_of(after, "Roe 1") == species_of(after, "Ashby 12")
}

test "no invisible character makes a label, and none spoils one" {
  for blank in unseen {
    expect drafts.tidied(Sheet { label: blank }, Revision()) fails Mistake.no_label
    expect drafts.tidied(Sheet { label: "{blank}7{blank}" }, Revision()).label.contains("7")
  }
}

test "a label, a type or an author with nothing visible is refused as an empty one is" (
  picks: List<u16>,
) {
  blank = scrap(picks)

  // An old save may have a sheet whose label can't be seen, but a missing label isn't that one.
  old_label = "\u{e01ef}\u{200b}\u{e01ef}"
  if unicode.trim(blank) == old_label { return }
  it = json.decode<Revision>(json.encode(lanternworts()).replace("Okoro 402", old_label))

  expect drafts.tidied(Sheet { label: blank }, it) fails Mistake.no_label
  expect NameDraft { type_label: blank }.type_in(it) fails Mistake.no_such_type
  expect NameDraft {
    spelling: "Arda",
    author: blank,
    date: "1900",
  }.citation() fails Mistake.no_author

  expect faults(previewed(it, [one_row(["label", "locality"], [blank, "Tor"])]))
    == [Mistake.no_label.message]
  expect faults(previewed(it, [
    one_row(["name", "author", "date", "type"], ["Arda", "Roe", "1900", blank]),
  ])) == ["Give the label of its type specimen."]
  expect previewed(it, [one_row(["name", "type"], ["Velmora", blank])]).unchanged() == 1
}

test "a saved sheet with an invisible label can be a type, and its downloads change nothing" {
  it = json.decode<Revision>(json.encode(lanternworts()).replace("Ashby 12", "\u{200b}"))
  expect NameDraft { type_label: "\u{200b}" }.type_in(it) == it.specimens[0]
  expect_no_change(it, downloads.specimens_table(it))
  expect_no_change(it, downloads.names_table(it))
}

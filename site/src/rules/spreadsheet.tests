import random

// Each row's number, and its label and locality.
fn sheets_in(text: Str) -> List<(Int, Text, Text)> {
  read(text).rows.map(row => (row.number, row.cell(:label), row.cell(:locality)))
}

test "any of the separators and line endings will do, with the headings in any order or capitals" {
  text = `"LOCALITY"|Barcode| Label /"Tor, north; ""high"""|001|Hale 1/|002|Hale 2`
    .replace("|", each(",", ";", "\t"))
    .replace("/", each("\n", "\r\n", "\r"))
  file = each("", "\u{feff}") + text
  expect sheets_in(file) == [(2, "Hale 1", `Tor, north; "high"`), (3, "Hale 2", "")]
  expect read(file).ignored == ["Barcode"]
}

test "the separator is the one between the headings, whatever else they have in them" {
  expect sheets_in("Collector, name, no.\tlabel\tlocality\nHale, J., 1\tHale 1\tTor; north")
    == [(2, "Hale 1", "Tor; north")]
  expect sheets_in("label,a;b;c;d\nHale 1,1;2;3;4") == [(2, "Hale 1", "")]
  expect sheets_in("label\nHale, J. 1\n\"Hale, J. 2\"")
    == [(2, "Hale, J. 1", ""), (3, "Hale, J. 2", "")]
}

test "rows are numbered as in the spreadsheet, past blank rows and line breaks in cells" {
  above = each("", "\n", ",\n \n")
  expect sheets_in(above + "label,locality\n\nHale 1,\"Tor\nnorth\"\n, \nHale 2\nHale 3,,,\n\n")
    == [(3, "Hale 1", "Tor\nnorth"), (5, "Hale 2", ""), (6, "Hale 3", "")]
}

test "a label makes it a table of specimens, and the other kind's columns are ignored" {
  specimens = read("name,author,LABEL,,,notes,notes\nArda,Hale,Hale 1,,x\n,Roe")
  expect specimens.subject == :specimens and specimens.rows.size == 2
  expect specimens.ignored == ["name", "author", "column 5 (no heading)", "notes", "notes"]
  names = read("species,Name,type,type of")
  expect names.subject == :names and names.ignored == ["species", "type of"]
}

test "quotes and apostrophes that belong to a cell are kept" {
  cell = each(`51°30'26"N`, `"Tor" top`, `Tor, "north"`, "'t Hart 12", "'Alba' 3", "'12", "=1+1")
  expect sheets_in("label\tlocality\n{cell}\t{cell}") == [(2, cell, cell)]
}

test "a table that can't be read is refused with the reason" {
  expect read(
    each("collector,number\nHale,1", "", " \n", "Hale 1\nlabel")
  ) fails Unreadable.no_subject
  expect read("label,locality\nHale 1,\"Tor\nHale 2,Fell") fails Unreadable.malformed(
    2,
    :unclosed_quote,
  )
  expect read("\"label,locality\nHale 1,Tor") fails Unreadable.malformed(1, :unclosed_quote)
  expect read("label,locality\nHale 1,\"Tor\nHale 2,\"Fell\"") fails Unreadable.malformed(3, _)
  expect read("collector,number\n" + `"Hale ""Jr""",1`) fails Unreadable.no_subject
  expect read("label,\"locality\nHale 1,Tor") fails Unreadable.malformed(1, :unclosed_quote)
  expect read("label,Folder,folder") fails Unreadable.repeated(:folder)
  expect read("label,locality\n\nHale 1,Tor, north side") fails Unreadable.too_wide(3)
}

type Piece =
  | apostrophe
  | quote
  | equals
  | minus
  | comma
  | semicolon
  | tab
  | cr
  | lf
  | space
  | zero
  | word

fn text_of(pieces: [Piece]) -> Text {
  pieces
    .map(it => ["'", `"`, "=", "-", ",", ";", "\t", "\r", "\n", " ", "0", "é"][Int(it)])
    .join("")
}

test "whatever is written reads back the same" (
  label: List<Piece>,
  locality: List<Piece>,
  other: Text,
) {
  row: List<Text> = [text_of(label) + "1", text_of(locality), other]
  found = read(write(["label", "locality", "folder"], [row])).rows
  expect found.map(it => it.cells.values()) == [row]
}

// Up to four characters that nobody has put in quotes for a program to read.
fn scrawl(edit dice: random.Rng) -> Text {
  var cell = ""
  for _ in 0..dice.below(5) { cell += [`"`, `"`, " ", ",", "é"][dice.below(5)] }
  cell
}

fn scrawled_rows(seed: u32) -> List<List<Text>> {
  var dice = random.new(seed), rows = List<List<Text>>()
  for at in 0..=dice.below(5) {
    rows.push(["Roe {at}", scrawl(edit dice), scrawl(edit dice)])
  }

  rows
}

test "between tabs, each cell stays in its own row and column, whatever quotes there are" (
  seed: u32,
) {
  rows = scrawled_rows(seed)
  lines = ["label\tlocality\tfolder"] + rows.map(it => it.join("\t"))
  found = read(lines.join(each("\n", "\r\n", "\r")))
  expect found.rows.size == rows.size and found.multiline_rows == []
  for at, row in rows {
    for column, cell in found.rows[at].cells.values() {
      is_in_quotes = row[column].trim() == "\"{cell.replace(`"`, `""`)}\""
      expect cell.trim_start() == row[column].trim_start() or is_in_quotes
    }
  }
}

test "with any separator, each line is a row, or is part of one that's named for it" (seed: u32) {
  separator = each("\t", ",", ";")
  rows = scrawled_rows(seed)
  top = ["label", each("locality", "notes"), "a", "b", "c", "d", "e", "f", "g", "h", "i"].join(
    separator
  )
  found = read(top + rows.map(it => "\n" + it.join(separator)).join("")) catch _ { return }

  // The rows that the line after them has run into.
  var joined = Set<Int>(), number = 1
  for row in rows {
    if found.rows.first_where(it => it.cell(:label) == row[0]) is some(own) {
      number = own.number
    } else {
      joined.add(number)
    }
  }

  expect found.multiline_rows == joined.keys()
}

test "between tabs, a quote that would pass a tab or never closes is an ordinary character" {
  expect sheets_in("label\tlocality\n\"Hale 1\tTor\"\nHale 2\t \"")
    == [(2, `"Hale 1`, `Tor"`), (3, "Hale 2", ` "`)]
  expect read("\u{feff}\"\tlabel\n\"\tHale 1").ignored == [`"`]
  expect read("label\tlocality\nHale 1\t\"Tor\tnorth\"") fails Unreadable.too_many_tabs(2)
}

test "a cell of several lines is named in the headings, or in a row that's otherwise blank" {
  expect read("label,\"notes\nHale 1,x\nHale 2,\"\nHale 3").multiline_rows == [1]
  expect read("\nlabel\nHale 1\n\"\n\"\n\"Hale\r\n2\"").multiline_rows == [3, 4]
}

test "a table of one column has no tabs between its cells, so it may have one in quotes" {
  expect sheets_in("label\n\"Hale\t1\"\nHale 2") == [(2, "Hale\t1", ""), (3, "Hale 2", "")]
}

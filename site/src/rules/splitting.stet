// Splits a table's text into rows of cells. What the cells mean is for spreadsheet.stet.
import csv { Separator }
import ./texts { is_blank }

// `number` is the one that a spreadsheet shows beside the row, once the blank rows at the top have
// gone. A row may take up several lines of the text.
pub data RawRow { number: Int, cells: List<Text> }

pub const byte_order_mark = "\u{feff}"

// A spreadsheet puts a cell such as 51°30'26"N on the clipboard as it is, with no quotes round it.
const leniency = csv.Leniency { quotes: :allow_stray, trim_around_quotes: true }

const cell_ends = ascii_set("\t\r\n")
const spaces = ascii_set(" ")

// A row may leave off its last cells.
pub fn RawRow.cell(self, at: Int) -> Str { @cells.get(at) else "" }

// How many columns it takes up, as far as its last cell that isn't blank.
pub fn RawRow.width(self) -> Int {
  if @cells.find_last_where(it => not is_blank(it)) is some(last) { last + 1 } else { 0 }
}

pub fn RawRow.is_filled(self) -> Bool { not @cells.all(it => is_blank(it)) }

pub fn RawRow.has_line_break(self) -> Bool { @cells.any(it => it.has('\n') or it.has('\r')) }

// The rows from the first that isn't blank.
pub fn rows(text: Str, separator: Separator) -> List<RawRow> {
  read_csv(as_csv(text, separator), separator)
}

// The cells of the first of those rows, if it can be read.
pub fn top_cells(text: Str, separator: Separator) -> List<Text> {
  top_of_csv(as_csv(text, separator), separator)
}

fn top_of_csv(text: Str, separator: Separator) -> List<Text> {
  found = read_csv(text, separator, only_top: true) catch _ { return [] }
  found.first()?.cells else []
}

fn read_csv(text: Str, separator: Separator, only_top: Bool = false) -> List<RawRow> {
  repaired = csv.repair(text, separator, leniency)
  var reader = csv.reader(repaired, separator), found = List<RawRow>(), rows_above = 0
  while reader.next() {
    if found.is_empty() {
      if reader.row.all(it => is_blank(it)) { continue }
      rows_above = reader.row_number - 1
    }

    found.push(RawRow { number: reader.row_number - rows_above, cells: reader.row })
    if only_top { break }
  }

  found
}

// A *lone* quote begins a cell, and isn't closed before the next tab. Where tabs separate the
// cells, it's an ordinary character, such as a ditto mark. They don't in a table of one column.
fn as_csv(text: Str, separator: Separator) -> Text {
  if separator != '\t' { return text }
  stretches = text.trim_prefix(byte_order_mark).split_inclusive('\t')
  escaped = stretches.map(escape_lone_quotes).join("")
  if top_of_csv(escaped, separator).size > 1 { escaped } else { text }
}

// `stretch` goes as far as the next tab, and has several cells if a row ends in it. Each that has a
// lone quote is put in quotes, so that the CSV reader gives it back as it was typed.
fn escape_lone_quotes(stretch: Str) -> Text {
  var escaped = "", rest = stretch
  while not rest.is_empty() {
    if past_quotes(rest) is some(tail) {
      later_cells = tail.cut_in(cell_ends).1 else ""
      escaped += rest.trim_suffix(later_cells)
      rest = later_cells
    } else {
      cell = rest.cut_in(cell_ends).0
      escaped += `"` + cell.replace(`"`, `""`) + `"`
      rest = rest.trim_prefix(cell)
    }
  }

  escaped
}

// What follows the quoted part that `text` begins with. That's all of it if it doesn't begin with a
// quote, and none if the quote is never closed.
fn past_quotes(text: Str) -> Str? {
  var inside = text.trim_start_chars(spaces).strip_prefix(`"`) else return text
  loop {
    after_quote = try inside.cut('"').1

    // Two quotes in a row stand for one, and close nothing.
    inside = after_quote.strip_prefix(`"`) else return after_quote
  }
}

// Tables as a spreadsheet reads and writes them.
import csv { ColumnFormat, Separator }
import unicode
import ./texts { is_blank }

pub type Heading = label | locality | folder | species | name | author | date | type | standing
pub type Subject = specimens | names

// `number` is the one that a spreadsheet shows beside the row.
pub data Row { number: Int, cells: Map<Heading, Text> }

// `ignored` says which columns aren't read. `multiline_rows` have a cell, in any column, that runs
// over several lines, which may be rows that a stray quote has joined.
pub data Table { subject: Subject, rows: List<Row>, ignored: List<Text>, multiline_rows: List<Int> }

pub type Unreadable =
  | no_subject
  | repeated(Heading)
  | too_wide(row: Int)
  | too_many_tabs(row: Int)
  | malformed(line: Int, csv.ErrorKind)

// Without it, Excel doesn't take the file for UTF-8.
const byte_order_mark = "\u{feff}"

// Tabs come first, so that a table of one column isn't split at the commas in its cells.
const separators: List<Separator> = ['\t', ';', ',']

const cell_ends = ascii_set("\t\r\n")
const spaces = ascii_set(" ")

// A spreadsheet puts a cell such as 51°30'26"N on the clipboard as it is, with no quotes round it.
const leniency = csv.Leniency { quotes: :allow_stray, trim_around_quotes: true }

pub fn Unreadable.message(self) -> Text {
  match self {
    :no_subject => "The first row needs the heading “label” for specimens, or “name” for names."
    :repeated(heading) => "More than one column has the heading “{heading.name}”."
    :too_wide(row) => "Row {row} has more cells than there are headings. A cell that has the separator in it needs quotes."
    :too_many_tabs(row) => "Row {row} has more cells than there are headings. A cell can't have a tab in it, even in quotes."
    :malformed(line, kind) => "The table can't be read at line {line}: {kind.message()}."
  }
}

fn Subject.headings(self) -> List<Heading> {
  match self {
    :specimens => [:label, :locality, :folder, :species]
    :names => [:name, :author, :date, :type, :standing]
  }
}

// The cell as it was written. It's empty if the table has no such column.
pub fn Row.cell(self, heading: Heading) -> Str { @cells.get(heading) else "" }

pub fn read(text: Str) -> Table {
  separator = separator_in(text)
  all_lines = lines_in(prepared(text, separator), separator) catch error {
    fail Unreadable.malformed(error.line, error.kind)
  }

  lines = all_lines.filter(line => line.is_filled())
  top = lines.first() else fail Unreadable.no_subject
  subject = subject_of(top.cells) else fail Unreadable.no_subject
  var columns = Map<Heading, Int>(), ignored = List<Text>()
  for at, title in top.cells {
    if heading_of(title, subject) is some(heading) {
      if columns.has(heading) { fail Unreadable.repeated(heading) }
      columns[heading] = at
    } else if not is_blank(title) {
      ignored.push(unicode.trim(title))
    } else if lines.any(line => not is_blank(line.cell(at))) {
      ignored.push("column {at + 1} (no heading)")
    }
  }

  rows = lines[1..].map(line => {
    number = line.number - top.number + 1
    if line.cells.find_last_where(it => not is_blank(it)) is some(last) and last >= top.cells.size {
      fail if separator == '\t' { Unreadable.too_many_tabs(number) } else { :too_wide(number) }
    }

    Row { number, cells: Map.of(columns.keys(), it => (it, unmarked(line.cell(columns[it])))) }
  })

  // Even a blank row is named, since it may be two ditto marks with a line break between them.
  multiline_rows = all_lines
    .filter(line => line.number >= top.number and line.has_line_break())
    .map(line => line.number - top.number + 1)
  Table { subject, rows, ignored, multiline_rows }
}

data Line { number: Int, cells: List<Text> }

// A row may leave off its last cells.
fn Line.cell(self, at: Int) -> Str { @cells.get(at) else "" }

fn Line.is_filled(self) -> Bool { not @cells.all(it => is_blank(it)) }

fn Line.has_line_break(self) -> Bool { @cells.any(it => it.has('\n') or it.has('\r')) }

// All the rows, or only as far as the first that isn't blank.
fn lines_in(text: Str, separator: Separator, only_to_top: Bool = false) -> List<Line> {
  repaired = csv.repair(text, separator, leniency)
  var reader = csv.reader(repaired, separator), lines = List<Line>()
  while reader.next() {
    lines.push(Line { number: reader.row_number, cells: reader.row })
    if only_to_top and lines[lines.size - 1].is_filled() { break }
  }

  lines
}

fn titles_in(text: Str, separator: Separator) -> List<Text> {
  lines = lines_in(text, separator, only_to_top: true) catch _ { return [] }
  lines.last()?.cells else []
}

// Lone quotes are only kept where tabs separate the cells, which they don't in a single column.
fn prepared(text: Str, separator: Separator) -> Text {
  if separator != '\t' { return text }
  kept = with_lone_quotes_kept(text)
  if titles_in(kept, separator).size > 1 { kept } else { text }
}

// A quote that isn't closed before the next tab is an ordinary character, such as a ditto mark.
// Each cell that begins with one is put in quotes, so that it's read as it was typed.
fn with_lone_quotes_kept(text: Str) -> Text {
  var kept = ""
  for stretch in text.trim_prefix(byte_order_mark).split_inclusive('\t') {
    var rest = stretch
    while not rest.is_empty() {
      quoted = quoted_size(rest)
      from = quoted else 0
      end = from + (rest.bytes[from..].find_in(cell_ends) else rest.size - from)
      cell = rest[..end]
      kept += if quoted is none { "\"{cell.replace(`"`, `""`)}\"" } else { cell }

      next = min(end + 1, rest.size)
      kept += rest[end..next]
      rest = rest[next..]
    }
  }

  kept
}

// How far the quotes reach that open this text, which is 0 if none do, and none if they never
// close.
fn quoted_size(text: Str) -> Int? {
  var rest = text.trim_start_chars(spaces).strip_prefix(`"`) else return 0
  loop {
    after = try rest.cut('"').1
    rest = after.strip_prefix(`"`) else return text.size - after.size
  }
}

// If none finds a heading, the table is refused, and a guess helps to give the right reason.
fn separator_in(text: Str) -> Separator {
  fitting = separators.filter(it => headings_found(text, it) > 0)
  fitting.min_by(it => -headings_found(text, it)) else csv.guess_separator(text)
}

// How many columns would be read, if the cells were split at this separator.
fn headings_found(text: Str, separator: Separator) -> Int {
  titles = titles_in(prepared(text, separator), separator)
  subject = subject_of(titles) else return 0
  titles.count(title => heading_of(title, subject) is not none)
}

fn subject_of(titles: [Text]) -> Subject? {
  if titles.any(it => heading_of(it, :specimens) == :label) { return :specimens }
  if titles.any(it => heading_of(it, :names) == :name) { :names } else { none }
}

fn heading_of(title: Str, subject: Subject) -> Heading? {
  subject.headings().first_where(it => it.name.equals_no_case_ascii(unicode.trim(title)))
}

// Takes off a ' only if `write` would have put it there, since "'t Hart 12" has one of its own.
fn unmarked(cell: Str) -> Text {
  plain = csv.unescape_formula(cell)
  if plain == cell { return cell }
  written = csv.rows(write([""], [[plain]]), ',') catch _ { panic("what's written can be read") }
  if written.last() == [cell] { plain } else { cell }
}

// A cell that would run as a formula is marked with a '. So is one such as 007, which would become
// a number, unless it's a date.
pub fn write(headings: [Text], rows: [List<Text>]) -> Text {
  formats: List<ColumnFormat> = headings.map(it => if it == "date" { :general } else { :words })
  var writer = csv.Writer.for_people(',', formats)
  writer.write_row(headings)
  for row in rows { writer.write_row(row) }
  byte_order_mark + writer.take_text()
}

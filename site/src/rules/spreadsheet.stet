// Tables as a spreadsheet reads and writes them.
import csv { ColumnFormat, Separator }
import unicode
import ./splitting { RawRow, byte_order_mark }
import ./texts { is_blank }

pub type Heading = label | locality | folder | species | name | author | date | type | standing
pub type Subject = specimens | names

// `number` is the one that a spreadsheet shows beside the row.
pub data Row { number: Int, cells: Map<Heading, Text> }

// `ignored` says which columns aren't read. `multiline_rows` have a cell, in any column, that runs
// over several lines, which may be rows that a stray quote has joined.
pub data Table { subject: Subject, rows: List<Row>, ignored: List<Text>, multiline_rows: List<Int> }

pub type Unreadable =
  | no_subject
  | repeated(Heading)
  | too_wide(row: Int)
  | too_many_tabs(row: Int)
  | malformed(line: Int, csv.ErrorKind)

// Tabs come first, so that a table of one column isn't split at the commas in its cells.
const separators: List<Separator> = ['\t', ';', ',']

pub fn Unreadable.message(self) -> Text {
  match self {
    :no_subject => "The first row needs the heading “label” for specimens, or “name” for names."
    :repeated(heading) => "More than one column has the heading “{heading.name}”."
    :too_wide(row) => "Row {row} has more cells than there are headings. A cell that has the separator in it needs quotes."
    :too_many_tabs(row) => "Row {row} has more cells than there are headings. A cell can't have a tab in it, even in quotes."
    :malformed(line, kind) => "The table can't be read at line {line}: {kind.message()}."
  }
}

fn Subject.headings(self) -> List<Heading> {
  match self {
    :specimens => [:label, :locality, :folder, :species]
    :names => [:name, :author, :date, :type, :standing]
  }
}

// The cell as it was written. It's empty if the table has no such column.
pub fn Row.cell(self, heading: Heading) -> Str { @cells.get(heading) else "" }

pub fn read(text: Str) -> Table {
  separator = separator_in(text)
  all_rows = splitting.rows(text, separator) catch error {
    fail Unreadable.malformed(error.line, error.kind)
  }

  top = all_rows.first() else fail Unreadable.no_subject
  subject = subject_of(top.cells) else fail Unreadable.no_subject
  columns = columns_of(top.cells, subject)
  body = all_rows[1..].filter(it => it.is_filled())
  check_widths(body, top.cells.size, separator)
  Table {
    subject,
    rows: body.map(it => by_heading(it, columns)),
    ignored: ignored_columns(top.cells, subject, body),

    // Even a blank row is named, since it may be two ditto marks with a line break between them.
    multiline_rows: all_rows.filter(it => it.has_line_break()).map(it => it.number),
  }
}

// Where each heading that's read is.
fn columns_of(titles: [Text], subject: Subject) -> Map<Heading, Int> {
  var columns = Map<Heading, Int>()
  for at, title in titles {
    heading = heading_of(title, subject) else continue
    if columns.has(heading) { fail Unreadable.repeated(heading) }
    columns[heading] = at
  }

  columns
}

fn ignored_columns(titles: [Text], subject: Subject, body: [RawRow]) -> List<Text> {
  var ignored = List<Text>()
  for at, title in titles {
    if heading_of(title, subject) is not none { continue }
    if not is_blank(title) {
      ignored.push(unicode.trim(title))
    } else if body.any(row => not is_blank(row.cell(at))) {
      ignored.push("column {at + 1} (no heading)")
    }
  }

  ignored
}

fn check_widths(body: [RawRow], column_count: Int, separator: Separator) {
  row = body.first_where(it => it.width() > column_count) else return
  fail if separator == '\t' { Unreadable.too_many_tabs(row.number) } else { :too_wide(row.number) }
}

fn by_heading(row: RawRow, columns: Map<Heading, Int>) -> Row {
  Row {
    number: row.number,
    cells: Map.of(columns.keys(), it => (it, unmarked(row.cell(columns[it])))),
  }
}

// If none finds a heading, the table is refused, and a guess helps to give the right reason.
fn separator_in(text: Str) -> Separator {
  fitting = separators.filter(it => headings_found(text, it) > 0)
  fitting.min_by(it => -headings_found(text, it)) else csv.guess_separator(text)
}

// How many columns would be read, if the cells were split at this separator.
fn headings_found(text: Str, separator: Separator) -> Int {
  titles = splitting.top_cells(text, separator)
  subject = subject_of(titles) else return 0
  titles.count(title => heading_of(title, subject) is not none)
}

fn subject_of(titles: [Text]) -> Subject? {
  if titles.any(it => heading_of(it, :specimens) == :label) { return :specimens }
  if titles.any(it => heading_of(it, :names) == :name) { :names } else { none }
}

fn heading_of(title: Str, subject: Subject) -> Heading? {
  subject.headings().first_where(it => it.name.equals_no_case_ascii(unicode.trim(title)))
}

// Takes off a ' only if `write` would have put it there, since "'t Hart 12" has one of its own.
fn unmarked(cell: Str) -> Text {
  plain = csv.unescape_formula(cell)
  if plain == cell { return cell }
  written = csv.rows(write([""], [[plain]]), ',') catch _ { panic("what's written can be read") }
  if written.last() == [cell] { plain } else { cell }
}

// A cell that would run as a formula is marked with a '. So is one such as 007, which would become
// a number, unless it's a date.
pub fn write(headings: [Text], rows: [List<Text>]) -> Text {
  formats: List<ColumnFormat> = headings.map(it => if it == "date" { :general } else { :words })
  var writer = csv.Writer.for_people(',', formats)
  writer.write_row(headings)
  for row in rows { writer.write_row(row) }

  // Without the mark, Excel doesn't take the file for UTF-8.
  byte_order_mark + writer.take_text()
}

// Tables as a spreadsheet reads and writes them.
import csv { ColumnFormat }

// Without it, Excel doesn't take the file for UTF-8.
const byte_order_mark = "\u{feff}"

// A cell that would run as a formula is marked with a '. So is one such as 007, which would become
// a number, unless it's a date.
pub fn write(headings: [Text], rows: [List<Text>]) -> Text {
  formats: List<ColumnFormat> = headings.map(it => if it == "date" { :general } else { :words })
  var writer = csv.Writer.for_people(',', formats)
  writer.write_row(headings)
  for row in rows { writer.write_row(row) }
  byte_order_mark + writer.take_text()
}

// Writes rows as a CSV file, for the job sheet, the envelope list and the guest list.
import csv

// Without the byte-order mark, Excel garbles Devanagari.
pub fn spreadsheet(rows: [List<Text>]) -> Text {
  var writer = csv.Writer.for_people(',')
  for row in rows { writer.write_row(row) }

  "\u{feff}{writer.take_text()}"
}

// For claims about rows: the cell is in a column that has that heading.
pub spec fn is_under(headings: [Text], heading: Str, row: [Text], cell: [u8]) -> Bool {
  row.size == headings.size
    and any column in 0..row.size { headings[column] == heading and row[column] == cell }
}

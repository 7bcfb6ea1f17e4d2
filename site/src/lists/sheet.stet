// The cells of a spreadsheet, from a CSV file or from the clipboard.
import csv
import unicode
import ../language { is_written, visible_part }
import ../spreadsheets { spreadsheet }

// Its number is the one that the spreadsheet shows beside it.
pub data Row { number: Int, cells: List<Text> }

// A row may leave off its last cells, which are then blank.
pub fn Row.cell(self, column: Int) -> Text { @cells.get(column) else "" }

// It has no blank rows, and a heading for every column, though that may be blank.
pub data Sheet { headings: Row, rows: List<Row> }

pub fn Sheet.label(self, column: Int) -> Text {
  heading = @headings.cell(column)
  if is_written(heading) { visible_part(heading) } else { "Column {column + 1}" }
}

// A spreadsheet may save many empty columns after the last that has anything in it.
pub fn Sheet.used_columns(self) -> List<Int> {
  List
    .filled_by(@headings.cells.size, column => column)
    .filter(
      column => is_written(@headings.cell(column)) or @rows.any(row => is_written(row.cell(column)))
    )
}

// What a file or some pasted cells turn out to be.
pub type Contents =
  | sheet(Sheet)
  | stray_quote(row: Int)  // The quotes that open in this pasted row don't just go around one cell.
  | unreadable

// Excel's separator depends on the country, so this goes by what splits the headings.
pub fn read_file(text: Str) -> Contents {
  lines = unicode.split_where(text, each => each is '\r' | '\n')
  first = lines.first_where(line => is_written(line)) else return :unreadable
  read_cells(text, separator_in(first), is_pasted: false)
}

fn separator_in(headings: Str) -> csv.Separator {
  if headings.has(',') { return ',' }
  if headings.has('\t') { return '\t' }
  if headings.has(';') { ';' } else { ',' }
}

pub fn read_pasted(text: Str) -> Contents { read_cells(text, '\t', is_pasted: true) }

// A spreadsheet copies a cell such as a ditto mark just as it is, so its quote can take in the
// cells after it. It then takes in a tab, unless it goes straight from the end of one row to the
// start of the next. That makes a row too wide, or in a list of one column leaves no sign at all.
fn runs_cells_together(cells: [Text], width: Int) -> Bool {
  cells.any(cell => cell.has('\t') or (cell.has('\n') and (cells.size > width or width == 1)))
}

fn read_cells(text: Str, separator: csv.Separator, is_pasted: Bool) -> Contents {
  // UTF-16 can pass for UTF-8, but for its zero bytes.
  if text.has(0) { return :unreadable }

  // A spreadsheet doesn't quote a copied cell just because it has quotes, as a nickname does.
  strict = csv.repair(text, separator, csv.Leniency { quotes: :allow_stray })
  var reader = csv.reader(strict, separator), rows = List<Row>()
  loop {
    has_row = reader.next() catch error {
      if error.kind == :bare_cr or not is_pasted { return :unreadable }
      return :stray_quote(reader.row_number)
    }

    if not has_row { break }
    cells = reader.row.map(cell => unmarked(cell))
    if is_pasted and runs_cells_together(cells, rows.first()?.cells.size else cells.size) {
      return :stray_quote(reader.row_number)
    }

    if cells.any(cell => is_written(cell)) { rows.push(Row { number: reader.row_number, cells }) }
  }

  width = rows.map(row => row.cells.size).max() else return :unreadable
  top = rows[0]
  :sheet(Sheet {
    headings: Row { ..top, cells: List.filled_by(width, at => top.cell(at)) },
    rows: rows[1..],
  })
}

// Takes off the marks that keep a downloaded cell from running as a formula. An apostrophe that
// this page wouldn't have put there, as in '89 Batch, is the family's own.
fn unmarked(cell: Str) -> Text {
  if not cell.has('\'') { return cell }
  plain = csv.unescape_formula(cell)
  written = csv.rows(spreadsheet([[plain]]), ',') catch _ { panic("a written sheet can be read") }

  if written[0][0] == cell { plain } else { cell }
}

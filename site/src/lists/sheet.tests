fn numbered(contents: Contents) -> List<Text> {
  :sheet(found) = contents else return []
  ([found.headings] + found.rows).map(row => "{row.number}: {row.cells.join("|")}")
}

test "rows are numbered as a spreadsheet has them, and blank ones are skipped" {
  text = "\u{feff}\nName,Address\nSen,\"12 Bani Park\nJaipur\"\n\n , \n Das ,\n"
  expect numbered(read_file(text))
    == ["2: Name|Address", "3: Sen|12 Bani Park\nJaipur", "6:  Das |"]
}

test "a file may have any of the usual separators and line endings" {
  (gap, end) = (each(",", ";", "\t"), each("\n", "\r\n", "\r"))
  expect numbered(read_file("Name{gap}Group{end}\"Sen, Jr.\"{gap}Kin{end}"))
    == ["1: Name|Group", "2: Sen, Jr.|Kin"]
}

expect numbered(read_file("Name\nSen; Das\nRao; Iyer"))
  == ["1: Name", "2: Sen; Das", "3: Rao; Iyer"]

expect numbered(read_file("Name\nCol. Rathore, VSM")) == ["1: Name|", "2: Col. Rathore| VSM"]
expect numbered(read_pasted("Name\nCol. Rathore, VSM")) == ["1: Name", "2: Col. Rathore, VSM"]

test "pasted cells may have nicknames in quotes beside addresses of several lines" {
  text = "Name\tAddress\n\"Bunty\" Sen\t\"4 Hill Road\nPune\"\nMr \"Babli\" Das\t\n"
  expect numbered(read_pasted(text))
    == ["1: Name|Address", "2: \"Bunty\" Sen|4 Hill Road\nPune", "3: Mr \"Babli\" Das|"]
}

test "a column with no heading is offered only if it has something in it" {
  :sheet(found) = read_file("Name,,,Phone,\nSen,,VIP,,") else panic("it can be read")
  expect found.used_columns().map(column => found.label(column)) == ["Name", "Column 3", "Phone"]
}

expect read_file(each("", " \n,,\n", "Name\n\"Sen\nDas", "N\u{0}a\u{0}m\u{0}e\u{0}")) == :unreadable

test "only the marks of a downloaded sheet are taken off" {
  expect numbered(read_file("'- Rao,'=Flat 2,'Chintu' Bhaiya,'89 Batch,'007,D'Souza"))
    == ["1: - Rao|=Flat 2|'Chintu' Bhaiya|'89 Batch|'007|D'Souza"]
}

const fragments: List<Text> = [
  "Rao", "श्री", "07", " ", ",", ";", "\"", "'", "\n", "\r", "\t", "=", "+", "-", "@", "true",
]

type Fragment = Int where 0 <= it < 16

test "every cell of a downloaded sheet reads back as it was" (drawn: List<[List<Fragment>; 2]>) {
  rows: List<List<Text>> = drawn.map(row => row.map(cell => cell.map(at => fragments[at]).join("")))
  :sheet(sheet) = read_file(spreadsheet([["Name", "Address"]] + rows)) else panic("it can be read")
  expect sheet.rows.map(row => row.cells) == rows.filter(row => row.any(cell => is_written(cell)))
}

const typed_cells: List<Text> = [
  "Mr Rao", "Kota", "12 Bani Park\nJaipur", "\nFlat \"A\"\n", "\"Bunty\" Das", "Mr \"Babli\"",
  "\"", "\" ", "\"Bunty", "Das\"",
]

type TypedCell = Int where 0 <= it < 10
type Width = Int where 1 <= it <= 3

// A spreadsheet quotes a cell that it copies only if that has a line break.
fn copied(rows: [List<Text>]) -> Text {
  rows
    .map(row => row.map(cell => if cell.has('\n') {
      "\"{cell.replace("\"", "\"\"")}\""
    } else {
      cell
    }))
    .map(cells => cells.join("\t") + "\n")
    .join("")
}

test "pasted cells are refused for a quote, or else every row is as it was typed" (
  drawn: List<[TypedCell; 3]>,
  width: Width,
) {
  rows: List<List<Text>> = [List.filled(width, Text("Heading"))]
    + drawn.map(row => row[..width].map(at => typed_cells[at]))
  is_doubtful = rows.map(row => row.any(cell => if cell.has('\n') {
    width == 1
  } else {
    cell.starts_with("\"") and cell != "\"Bunty\" Das"
  }))

  contents = read_pasted(copied(rows))
  if contents is :stray_quote(row) {
    first = is_doubtful.find(true) else panic("a list with no doubtful quote was refused")

    // The quote may be closed by the one that opens the next row, and then a later one takes in a
    // tab.
    is_closed = rows.get(first + 1) is some(next) and next[0].starts_with("\n")
    expect row == first + 1 or (is_closed and row > first + 1)
    return
  }

  expect numbered(contents) == List.filled_by(rows.size, at => "{at + 1}: {rows[at].join("|")}")
}

test "a stray quote's row is numbered as a spreadsheet has it, whether or not it's ever closed" {
  rest = each("Rao\t\"", "Rao\tKota", "Rao\t\"4 Hill Road\nPune\"", "\"\tKota")
  expect read_pasted("\nName\tAddress\nSen\t\"12 Bani Park\nJaipur\"\n\n\t\nDas\t\"\n{rest}")
    == :stray_quote(6)
}

test "a file's quotes may take in a tab, or a line break in its only column" {
  expect numbered(read_file("Name\tAddress\nSen\t\"Flat 2\tKota\""))
    == ["1: Name|Address", "2: Sen|Flat 2\tKota"]
  expect numbered(read_file("Name\n\"Sen\nand family\"")) == ["1: Name", "2: Sen\nand family"]
}

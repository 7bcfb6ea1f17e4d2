// Reads a sheet as a person would, without the marks that stop a cell from running as a formula.
pub fn cells_in(sheet: Str) -> List<List<Text>> {
  csv.rows(sheet, ',').map(row => row.map(cell => csv.unescape_formula(cell)))
}

test "only a cell that could run as a formula is marked" {
  sheet = spreadsheet([["Mr \"Bunty\" D'Souza, Jr.", " श्री राव ", "Rao-Iyer + 2", "=1+1", "- Rao"]])
  expect csv.rows(sheet, ',')
    == [["Mr \"Bunty\" D'Souza, Jr.", " श्री राव ", "Rao-Iyer + 2", "'=1+1", "'- Rao"]]
}

const fragments: List<Text> = [
  "Rao", "श्री", "7", " ", ",", ";", "\"", "'", "\n", "\r", "\t", "=", "+", "-", "@",
]

type Fragment = Int where 0 <= it < 15

test "every cell reads back as it was written" (drawn: List<[List<Fragment>; 3]>) {
  rows: List<List<Text>> = drawn.map(row => row.map(cell => cell.map(at => fragments[at]).join("")))
  expect cells_in(spreadsheet(rows)) == rows
}

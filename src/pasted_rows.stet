// Splits what's pasted into rows of cells.
import calls
import csv
import unicode

// `line` is where the row begins in the pasted text, counting from 1.
pub data Row { line: Int, cells: List<Text> }

pub fn heading_line(text: Str) -> Str { text.trim().cut('\n').0 }

// It's CSV if the headings have commas.
pub fn looks_like_csv(text: Str) -> Bool { heading_line(text).has(',') }

// Cells that are copied from a spreadsheet have tabs between them. One that has a line break is in
// quotes, and any other may hold a bare quotation mark, as in 12" pizza.
pub fn split(text: Str, is_csv: Bool) -> List<Row> {
  (if is_csv {
    rows_of(text, ',')
  } else {
    rows_of(csv.repair(text, '\t', csv.Leniency { quotes: :allow_stray }), '\t')
  }) catch problem {
    fail calls.invalid("Line {problem.line} can't be read. Check its quotation marks.")
  }
}

fn rows_of(text: Str, separator: csv.Separator) -> List<Row> {
  var reader = csv.reader(text, separator), rows = List<Row>()
  while reader.next() { rows.push(Row { line: reader.line, cells: reader.row }) }

  rows
}

// These are in lower case.
pub fn headings(rows: [Row]) -> List<Text> {
  first = rows.first() else return []
  first.cells.map(cell => unicode.name_key(cell))
}

pub fn cell_at(position: Int?, cells: [Text]) -> Text {
  index = position else return ""
  unicode.trim(cells.get(index) else "").lines().join(" ")
}

expect split("a,b\n\n\"c\nd\",e\nf,g", is_csv: true).map(row => row.line) == [1, 3, 5]

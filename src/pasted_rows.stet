// Splits what's pasted into rows of cells, and finds the columns by their headings.
import calls
import csv
import unicode

// `line` is where the row begins in the pasted text, counting from 1.
pub data Row { line: Int, cells: List<Text> }

pub fn heading_line(text: Str) -> Str { text.trim().cut('\n').0 }

// It's CSV if the headings have commas.
pub fn looks_like_csv(text: Str) -> Bool { heading_line(text).has(',') }

// Cells that are copied from a spreadsheet have tabs between them. One that has a line break is in
// quotes, and any other may hold a bare quotation mark, as in 12" pizza.
pub fn split(text: Str, is_csv: Bool) -> List<Row> {
  (if is_csv {
    rows_of(text, ',')
  } else {
    rows_of(csv.repair(text, '\t', csv.Leniency { quotes: :allow_stray }), '\t')
  }) catch problem {
    fail calls.invalid("Line {problem.line} can't be read. Check its quotation marks.")
  }
}

fn rows_of(text: Str, separator: csv.Separator) -> List<Row> {
  var reader = csv.reader(text, separator), rows = List<Row>()
  while reader.next() { rows.push(Row { line: reader.line, cells: reader.row }) }

  rows
}

// Where the wanted columns are. `width` counts every heading, even a blank one.
pub type Columns { positions: List<Int?>, pub readonly width: Int }

// What becomes of a column that isn't wanted. One with a blank heading is always ignored.
pub type Others = ignored | refused

// The names are in lower case. This is none unless the first row has each that's required, and has
// none of them twice.
pub fn find_columns(rows: [Row], names: [Str], required: [Str], others: Others) -> Columns? {
  headings = (try rows.first()).cells.map(cell => unicode.name_key(cell))
  if not required.all(name => headings.has(name)) { return none }
  if names.any(name => headings.count(heading => heading == name) > 1) { return none }
  if others is :refused and not headings.all(heading => heading.is_empty() or names.has(heading)) {
    return none
  }

  Columns { positions: names.map(name => headings.find(name)), width: headings.size }
}

// One cell for each of the names, in their order. It's blank if the row doesn't have it.
pub fn Columns.pick(self, cells: [Text]) -> List<Text> {
  @positions.map(position => cell_at(position, cells))
}

fn cell_at(position: Int?, cells: [Text]) -> Text {
  index = position else return ""
  unicode.trim(cells.get(index) else "").lines().join(" ")
}

expect split("a,b\n\n\"c\nd\",e\nf,g", is_csv: true).map(row => row.line) == [1, 3, 5]

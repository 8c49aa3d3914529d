// The results as a spreadsheet, for whoever corrects the books.
import csv
import zone { Zone }
import server/backend { Now, User }
import ../share/minutes
import ../share/minutes { Minute }
import ./access
import ./results
import ./results { Line }
import ./roles { Supervisor }
import ./shop_clock
import ./shop_clock { day_and_clock_text }
import ./state { State }
import ./time_limits

const headings: List<Text> = [
  "Name", "Code", "Area", "Status", "Counted", "Counted at", "Counted by", "Official moment",
  "Accepted stock", "Books", "Difference",
]

export query as_csv(supervisor: Supervisor, now: Now, db: State, id: Int) -> Text {
  // Each item has one row, below the headings. Turning those into text is left to the csv library.
  claim before csv.Writer.write_row(_, row) {
    written = csv.Writer.write_row.calls.size
    if written == 0 {
      row == headings
    } else {
      last results.sheet_of returned sheet
        and sheet.heading.id == id
        and sheet.is_true_to(db)
        and sheet.has_books_for(db, User.of_staff(supervisor))
        and sheet.lines.get(written - 1) is some(line)
        and is_row_for(row, line)
    }
  }

  // No row gives the stock at a moment that hasn't come.
  claim before csv.Writer.write_row(_, row) {
    if db.stocktakes.row(id) is some(stocktake) and minutes.containing(now) < stocktake.moment {
      row == headings
        or (cell_under("Accepted stock", row) == "" and cell_under("Difference", row) == "")
    }
  }

  claim never uses csv.Writer.write_cell except [csv.Writer.write_row]
  claim if succeeds {
    csv.Writer.write_row.calls.size == 1 + access.items(db, id).size
  }

  sheet = results.sheet_of(db, User.of_staff(supervisor), id)
  if sheet.lines.any(line => line.status is :accepted) {
    time_limits.check_has_come(sheet.heading.moment, now)
  }

  shop_zone = shop_clock.load(sheet.heading.zone)
  var file = csv.Writer.for_people(',', [:words, :codes, :words])
  file.write_row(headings)
  for line in sheet.lines { file.write_row(cells(line, sheet.heading.moment, shop_zone)) }
  "\u{feff}{file.take_text()}"  // Excel needs this mark to read accents.
}

// A result that hasn't been accepted is left blank, so that it can't get into the books.
fn cells(line: Line, moment: Minute, shop_zone: Zone) -> List<Text> {
  claim is_row_for(result, line)

  is_accepted = line.status is :accepted
  [
    line.name,
    line.code,
    line.area,
    line.status.label,
    number(line.count.map(count => Int(count.quantity))),
    line.count.map(count => day_and_clock_text(count.minute, shop_zone)) else "",
    line.counter,
    day_and_clock_text(moment, shop_zone),
    if is_accepted { number(line.figure) } else { "" },
    number(line.book),
    if is_accepted { number(line.difference) } else { "" },
  ]
}

// The stock and its difference are there for an accepted result, and blank for any other.
spec fn is_row_for(row: [Text], line: Line) -> Bool {
  is_accepted = line.status is :accepted
  row.size == headings.size
    and cell_under("Name", row) == line.name
    and cell_under("Code", row) == line.code
    and reads_as(cell_under("Accepted stock", row), if is_accepted { line.figure } else { none })
    and reads_as(cell_under("Difference", row), if is_accepted { line.difference } else { none })
}

spec fn cell_under(heading: Str, row: [Text]) -> Text? { row.get(try headings.find(heading)) }

spec fn reads_as(cell: Text?, quantity: Int?) -> Bool {
  if quantity is none { cell == "" } else { cell?.to_int() == quantity }
}

fn number(quantity: Int?) -> Text { quantity.map(it => "{it}") else "" }

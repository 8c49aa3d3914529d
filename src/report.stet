// The results as a spreadsheet, for whoever corrects the books.
import csv
import zone { Zone }
import server/backend { User }
import ../share/minutes
import ../share/minutes { Minute }
import ./results
import ./results { Line }
import ./roles { Supervisor }
import ./shop_clock
import ./state { State }

const headings: List<Text> = [
  "Name", "Code", "Area", "Status", "Counted", "Counted at", "Counted by", "Official moment",
  "Accepted stock", "Books", "Difference",
]

export query as_csv(supervisor: Supervisor, db: State, id: Int) -> Text {
  sheet = results.sheet_of(db, User.of_staff(supervisor), id)
  shop_zone = shop_clock.load(sheet.heading.zone)
  var file = csv.Writer.for_people(',', [:words, :words, :words])
  file.write_row(headings)
  for line in sheet.lines { file.write_row(cells(line, sheet.heading.moment, shop_zone)) }
  "\u{feff}{file.take_text()}"  // Excel needs this mark to read accents.
}

// A result that hasn't been accepted is left blank, so that it can't get into the books.
fn cells(line: Line, moment: Minute, shop_zone: Zone) -> List<Text> {
  is_accepted = line.status is :accepted
  [
    line.name,
    line.code,
    line.area,
    line.status.label,
    number(line.count.map(count => Int(count.quantity))),
    line.count.map(count => local_time(count.minute, shop_zone)) else "",
    line.counter,
    local_time(moment, shop_zone),
    if is_accepted { number(line.figure) } else { "" },
    number(line.book),
    if is_accepted { number(line.difference) } else { "" },
  ]
}

fn number(quantity: Int?) -> Text { quantity.map(it => "{it}") else "" }

fn local_time(minute: Minute, shop_zone: Zone) -> Text {
  shop_zone.format("%F %H:%M", minutes.start_of(minute))
}

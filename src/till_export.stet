// Reads the till's export, and adds its rows up into till movements.
import calls
import csv
import time
import unicode
import zone { Zone }
import ../share/minutes { Minute }
import ../share/stock { Kind, Moved, Movement, Reference }
import ./access
import ./items
import ./pasted_rows
import ./pasted_rows { Columns, Row }
import ./shop_clock
import ./shop_clock { ClockTime }
import ./state { ItemKey, State }
import ./till
import ./till { Pasted, Tally }
import ./time_limits

// Each code that no item has, and how many rows have no code at all.
pub data Skipped { codes: List<Text> = [], uncoded: Int = 0 }

pub data TillExport { tallies: Map<ItemKey, Tally>, skipped: Skipped }

const column_names: [Str] = ["receipt", "day", "time", "code", "quantity"]

// A row's cells under those headings.
data Cells { receipt: Text, day: Text, clock: Text, code: Text, quantity: Text }

pub fn read_export(db: State, id: Int, text: Str, now: Minute) -> TillExport {
  claim if succeeds {
    every key, tally in result.tallies { key.0 == id and tally.is_over_by(now) }
  }

  stocktake = access.stocktake(db, id)
  shop_zone = shop_clock.load(stocktake.zone)
  rows = split(text)
  columns = pasted_rows.find_columns(rows, column_names, required: column_names, others: :ignored)
    else fail calls.invalid(
      "Begin with a row of headings: Receipt, Day, Time, Code and Quantity, each once."
    )

  var tallies = Map<ItemKey, Tally>(), unlisted = Map<Text, Text>(), uncoded = 0
  for row in rows[1..] {
    invariant every key, tally in tallies { key.0 == id and tally.is_over_by(now) }

    cells = cells_of(row, columns)
    if items.with_code(db, id, cells.code) is some(key) {
      {
        check_is_aligned(row, columns.width)
        movement = read_movement(cells, shop_zone)
        time_limits.check_entry_time(movement.minute, stocktake.moment, now)
        prove key.0 == id and till.key_of(movement).minute <= now
        if not tallies.get_or_insert(key, Tally()).add(Pasted { line: row.line, movement }) {
          fail calls.invalid("This item's rows for that receipt and minute add up to over 999,999.")
        }
      } catch refusal {
        fail at_line(row.line, refusal.message)
      }
    } else if not cells.code.is_empty() {
      _ = unlisted.get_or_insert(unicode.name_key(cells.code), cells.code)
    } else if not row.cells.all(cell => cell.is_blank()) {
      uncoded += 1
    }
  }

  TillExport { tallies, skipped: Skipped { codes: unlisted.values(), uncoded } }
}

pub fn at_line(line: Int, reason: Str) -> calls.CallError {
  calls.invalid("Line {line}: {reason} Nothing has been saved.")
}

fn split(text: Str) -> List<Row> {
  // A column that's ignored may have a comma in its heading, as in "Price, with tax".
  between_tabs = pasted_rows.heading_line(text).split('\t').list().map(it => unicode.name_key(it))
  are_cells = column_names.all(name => between_tabs.has(name))
  rows = pasted_rows.split(text, is_csv: not are_cells and pasted_rows.looks_like_csv(text))

  // A quotation mark that opens in one row and closes in another hides the sales in between, so it
  // matters even in a row that would be skipped.
  if rows.first_where(row => row.cells.any(cell => cell.has('\t') and cell.has('\n')))
      is some(row) {
    fail at_line(row.line, "A stray quotation mark runs it into the next line.")
  }

  rows
}

fn cells_of(row: Row, columns: Columns) -> Cells {
  [receipt, day, clock, code, quantity] = columns.pick(row.cells) else never
  Cells { receipt, day, clock, code: csv.unescape_formula(code), quantity }
}

fn check_is_aligned(row: Row, width: Int) {
  if row.cells.size > width {
    fail calls.invalid("It has more cells than there are headings.")
  }

  if row.cells.size < width and row.cells.any(cell => cell.has('\t')) {
    fail calls.invalid("A stray quotation mark runs its cells together.")
  }
}

fn read_movement(cells: Cells, shop_zone: Zone) -> Movement {
  if cells.receipt.is_empty() { fail calls.invalid("The receipt is blank.") }
  reference =
    Reference.of(cells.receipt) else fail calls.invalid("The receipt has over 60 characters.")
  (kind, quantity) = read_quantity(cells.quantity) else fail calls.invalid(
    "The quantity has to be a whole number from 1 to 999,999, with a minus sign for a return."
  )

  Movement { kind, quantity, minute: read_minute(cells, shop_zone), reference }
}

fn read_quantity(text: Str) -> (Kind, Moved)? {
  number = try text.to_int()
  if number > 0 { return (:sale, try Moved.of(number)) }
  (:refund, try Moved.of(try number.checked_mul(-1)))
}

fn read_minute(cells: Cells, shop_zone: Zone) -> Minute {
  leading_zero = if cells.clock.find(':') == 1 { "0" } else { "" }
  shown = ClockTime {
    date: time.Date.parse(cells.day) else fail calls.invalid("The day has to be like 2027-03-01."),
    time: time.TimeOfDay.parse("{leading_zero}{cells.clock}")
      else fail calls.invalid("The time has to be 24-hour, like 17:05."),
  }

  if shown.is_repeated_in(shop_zone) {
    fail calls.invalid("The clocks show that time twice that day, so log that one by hand.")
  }

  shown.minute_in(shop_zone)
}

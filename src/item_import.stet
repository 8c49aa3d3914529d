// Listing many items at once, from a spreadsheet or from an earlier stocktake.
import calls
import csv
import server/backend { Tx }
import ../share/action_id { ActionId }
import ./access
import ./items
import ./items { Details }
import ./pasted_rows
import ./pasted_rows { Columns }
import ./roles { Supervisor }
import ./state { Book, ItemKey, Label, Name, State }

pub data Imported { added: Int = 0, updated: Int = 0 }

// A row updates the item that has its code or its name, and otherwise adds one. That lets the book
// figures be pasted once the official moment has passed. If any row is wrong, nothing is saved.
export mutation paste(
  supervisor: Supervisor,
  edit db: State,
  edit tx: Tx,
  id: Int,
  text: Text,
  _action_id: ActionId = "",
) -> Imported {
  _ = access.stocktake_to_change(db, id)
  var imported = Imported {}, done = Set<ItemKey>()
  for row in read_rows(text) {
    known = matching_item(db, id, row)
    key: ItemKey = known else (id, tx.new_id())
    if done.has(key) {
      fail calls.invalid("“{row.name}” or its code is in those rows twice.")
    }

    done.add(key)
    if known is none {
      items.save(edit db, key, row)
      imported.added += 1
    } else {
      items.save(edit db, key, filled_in(row, from: items.listed(db, supervisor, key).details))
      imported.updated += 1
    }
  }

  imported
}

// The book figures are left behind, since they were for another moment.
export mutation copy_previous(
  _: Supervisor,
  edit db: State,
  edit tx: Tx,
  id: Int,
  _action_id: ActionId = "",
) {
  _ = access.stocktake_to_change(db, id)
  if db.items.count_under(id) > 0 { fail calls.invalid("This stock count already has items.") }
  source = newest_with_items(db, before: id)
    else fail calls.invalid("There are no items to copy, since no earlier stock count has any.")
  for (_, item) in access.items(db, source) {
    items.save(edit db, (id, tx.new_id()), Details {
      name: item.name,
      code: item.code,
      area: item.area,
    })
  }
}

fn newest_with_items(db: State, before: Int) -> Int? {
  for id in reverse 1..before {
    if db.items.count_under(id) > 0 { return id }
  }

  none
}

// Two things with one name and different codes aren't the same item.
fn matching_item(db: State, id: Int, row: Details) -> ItemKey? {
  claim if succeeds and result is some(found) { found.0 == id }

  if items.with_code(db, id, row.code) is some(same_code) { return same_code }
  key = try items.with_name(db, id, row.name)
  if row.code.is_empty() or access.item(db, key).code.is_blank() { key } else { none }
}

// A blank cell leaves what the item has.
fn filled_in(row: Details, from: Details) -> Details {
  Details {
    name: row.name,
    code: if row.code.is_empty() { from.code } else { row.code },
    area: if row.area.is_empty() { from.area } else { row.area },
    book: if row.book is none { from.book } else { row.book },
  }
}

const column_names: [Str] = ["name", "code", "area", "books"]

fn read_rows(text: Str) -> List<Details> {
  rows = pasted_rows.split(text, is_csv: pasted_rows.looks_like_csv(text))
  columns = pasted_rows.find_columns(rows, column_names, required: ["name"], others: :refused)
    else fail calls.invalid(
      "Begin with a row of headings: Name, and any of Code, Area and Books, each once."
    )

  rows[1..]
    .filter(row => not row.cells.all(cell => cell.is_blank()))
    .map(row => read_row(row.cells, columns))
}

fn read_row(cells: [Text], columns: Columns) -> Details {
  [name, code, area, books] = columns.pick(cells) else never
  if cells.size > columns.width {
    fail bad_row(cells, "has more cells than there are headings")
  }

  // A quotation mark that opens one cell and closes in another runs them together.
  if cells.any(cell => cell.has('\t')) { fail bad_row(cells, "has a stray quotation mark or tab") }

  book = if books.to_int() is some(number) { Book.of(number) } else { none }
  if book is none and not books.is_empty() {
    fail bad_row(cells, "needs a whole number under Books")
  }

  // A code or an area may have the download's apostrophe. A name's may be its own, as in 'Nduja.
  Details {
    name: Name.of(name) else fail bad_row(cells, "needs a name of up to 100 characters"),
    code: Label.of(csv.unescape_formula(code))
      else fail bad_row(cells, "has a code of over 60 characters"),
    area: Label.of(csv.unescape_formula(area))
      else fail bad_row(cells, "has an area of over 60 characters"),
    book,
  }
}

fn bad_row(cells: [Text], problem: Str) -> calls.CallError {
  calls.invalid("The row “{cells.join(", ").first_bytes(80)}” {problem}. Nothing has been saved.")
}

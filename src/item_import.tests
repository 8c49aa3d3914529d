import calls { Seen }
import test_tabs
import server/scenarios { TestClient }
import ./main { play }
import ./on_screen { says, shown }
import ./shop { closing, open_shop, plan_for, supervisor }
import ./stocktakes { Progress }

test "columns can come in any order, between tabs or commas" {
  oats = Details { name: "Oats, 1 kg", book: -2 }
  expect read_rows("Books\t name \n-2\tOats, 1 kg\n\t\n") == [oats]
  expect read_rows("Name,Books,Area\r\n\"Oats, 1 kg\",-2\r\n") == [oats]
  expect read_rows("Name\tBooks\nPizza 12\"\t4")[0].name == "Pizza 12\""
}

test "a cell with a line break in it is still one cell" {
  expect read_rows("Name\tCode\n\"Whole milk\n2 L\"\tM1\n")
    == [Details { name: "Whole milk 2 L", code: "M1" }]
}

test "a single column can have commas and quotation marks" {
  expect read_rows("Name\nOats, 1 kg\nPizza 12\"").map(row => row.name)
    == ["Oats, 1 kg", "Pizza 12\""]
}

test "a code or an area loses the download's apostrophe, and a name keeps its own" {
  expect read_rows("Name\tCode\tArea\n'Nduja 90 g\t'5010000000001\t'3-4")
    == [Details { name: "'Nduja 90 g", code: "5010000000001", area: "3-4" }]
}

test "of two columns with one heading, neither is taken" {
  expect read_rows("Name,Books,Books\nOats,1,2") fails e and e.message.contains("headings")
}

test "a column with a blank heading is ignored, but not one with another heading or with none" {
  expect read_rows("Name,,Books\nOats,x,6") == [Details { name: "Oats", book: 6 }]
  expect read_rows("Name,Price\nRye,2") fails e
    and e.message.starts_with("Begin with a row of headings")
  expect read_rows("Name,Books,\nRye,2,,") fails e
    and e.message.contains("has more cells than there are headings")
}

table Piece          | in_cell: Str | as_read: Str {
  word               | " oats"      | " oats"
  comma              | ", 1 kg"     | ", 1 kg"
  inch_mark          | " 12\""      | " 12\""
  quoted             | " \"best\""  | " \"best\""
  line_break         | "\n2 L"      | " 2 L"
  windows_line_break | "\r\n2 L"    | " 2 L"
}

// Spreadsheets differ in which copied cells they put in quotes.
table Source   | separator: Str | quotes: Str {
  sparing_copy | "\t"           | "\n"
  careful_copy | "\t"           | "\n\""
  csv_file     | ","            | "\n\","
}

fn Source.cell(self, text: Str) -> Text {
  if @quotes.bytes.any(mark => text.bytes.has(mark)) {
    "\"{text.replace("\"", "\"\"")}\""
  } else {
    text
  }
}

test "any sheet reads back with just its own rows" (
  rows: List<(List<Piece>, Book)>,
  source: Source,
  has_books: Bool,
) {
  var text: Text = if has_books { "Name{source.separator}Books" } else { "Name" }
  var expected = List<Details>()
  for (pieces, book) in rows {
    name = pieces[..min(pieces.size, 8)]
    text.add("\r\n{source.cell("Item{name.map(it => Text(it.in_cell)).join("")}")}")
    if has_books { text.add("{source.separator}{book}") }
    expected.push(Details {
      name: "Item{name.map(it => Text(it.as_read)).join("")}",
      book: if has_books { book } else { none },
    })
  }

  expect read_rows(text) == expected
}

test "a mistake is refused, and its row is quoted" {
  expect read_rows(each("", "Oats,3", "Name,Stock\nOats,3")) fails e
    and e.message.contains("headings")
  expect read_rows("Name,Books\nOats,{each("1.5", "1,200", "1000000")}") fails e
    and e.message.contains("“Oats, 1")
  expect read_rows("Name,Books\n,3") fails e and e.message.contains("needs a name")
  expect read_rows("Name\tBooks\n\"Oats\t1\nPizza 12\"\t2") fails e
    and e.message.contains("stray quotation mark")
}

test "pasted rows add new items, and fill in the ones that are listed" with scenarios, test_tabs {
  play(() => {
    tab = open_shop().sue.open_tab("/counts/1/setup")
    tab.click("Paste from a spreadsheet")
    tab.type("Rows", "Name,Code,Books\nWhole milk,M1,44\nTea,T1,\nOats,,6")
    tab.click("Import")
    expect says(tab, "1 added, 2 updated")
    expect shown(tab, "td:nth-child(1)") == ["Tea", "Whole milk", "Oats"]
    expect shown(tab, "td:nth-child(2)") == ["T1", "M1", ""]
    expect shown(tab, "td:nth-child(4)") == ["10", "44", "6"]
  })
}

test "a paste with a repeated or clashing item saves nothing" with scenarios {
  play(() => {
    sue = open_shop().sue
    expect sue.send(Server.item_import.paste(1, "Name\nOats\noats")) fails e
      and e.message.contains("twice")
    expect sue.send(Server.item_import.paste(1, "Name,Code\nOats,O1\nMilk,M2")) fails e
      and e.message == "Another item is called “Milk”."
    expect sue.send(Server.items.list(1)).size == 2
  })
}

test "the next count starts from the last one's items, without its books"
    with scenarios, test_tabs {
  play(() => {
    sue = open_shop().sue
    sue.send(closing(unsettled: 2))
    expect sue.send(Server.item_import.paste(1, "Name\nOats")) fails e
      and e.message.contains("closed")
    _ = sue.send(Server.stocktakes.open(plan_for("18:00")))
    tab = sue.open_tab("/counts/2/setup")
    tab.click("Copy the last count's items")
    expect shown(tab, "td:nth-child(1)") == ["Tea", "Milk"]
      and shown(tab, "td:nth-child(4)") == ["", ""]
    expect sue.send(Server.item_import.copy_previous(2)) fails e
      and e.message.contains("already has")
  })
}

fn open_and_close(sue: TestClient, names: [Text]) {
  id = sue.send(Server.stocktakes.open(plan_for("08:00")))
  for name in names {
    _ = sue.send(Server.items.add(id, Details { name, book: 7 }))
  }

  sue.send(Server.stocktakes.close(id, Seen.of(Progress { accepted: [], unsettled: names.size })))
}

test "copying passes over a count that was closed empty" with scenarios, test_tabs {
  play(() => {
    sue = supervisor()
    open_and_close(sue, ["Milk", "Tea"])
    open_and_close(sue, [])
    _ = sue.send(Server.stocktakes.open(plan_for("08:00")))
    tab = sue.open_tab("/counts/3/setup")
    tab.click("Copy the last count's items")
    expect shown(tab, "td:nth-child(1)") == ["Milk", "Tea"]
    expect shown(tab, "td:nth-child(4)") == ["", ""]
  })
}

test "copying says so if there's nothing to copy" with scenarios, test_tabs {
  play(() => {
    sue = supervisor()
    open_and_close(sue, [])
    _ = sue.send(Server.stocktakes.open(plan_for("08:00")))
    tab = sue.open_tab("/counts/2/setup")
    tab.click("Copy the last count's items")
    expect says(tab, "There are no items to copy") and sue.send(Server.items.list(2)).is_empty()
  })
}

test "whichever counts are empty, copying takes the newest earlier one that isn't" with scenarios {
  set_time_limit(2m)
  play(() => {
    (sue, target) = (supervisor(), each(1..5))
    var expected = List<Text>()
    for id in 1..5 {
      names: List<Text> = if id != target and each(false, true) {
        ["Milk {id}", "Tea {id}"]
      } else {
        []
      }

      open_and_close(sue, names)
      if id < target and not names.is_empty() { expected = names }
    }

    sue.send(Server.stocktakes.reopen(target))
    reply = sue.post_call(Server.item_import.copy_previous(target))
    expect sue.send(Server.items.list(target)).map(it => it.details)
      == expected.map(name => Details { name })
    expect reply.contains("no items to copy") == expected.is_empty()
  })
}

import ./shop_clock { at }
import ./state { Item, Stocktake }
import ./till { sold }

const headings = "Receipt,Day,Time,Code,Quantity"

fn utc(clock: Str, day: Str = "2027-03-01") -> Minute {
  at(clock, day).minute_in(shop_clock.load("UTC"))
}

// In UTC, the official moment is 08:00 that day, and it's now 12:00.
fn read_in_london(text: Str, day: Str = "2027-03-01") -> TillExport {
  var db = State {}
  moment = utc("08:00", day)
  db.stocktakes.insert(1, Stocktake {
    name: "A",
    zone: "Europe/London",
    moment,
    margin: 5,
    is_open: true,
  })

  db.items.insert((1, "milk"), Item { name: "Milk", code: "M1", area: "" })
  db.items.insert((1, "oats"), Item { name: "Oats", code: "007", area: "" })
  db.items.insert((1, "rice"), Item { name: "Rice", code: "", area: "" })
  db.items.insert((2, "tea"), Item { name: "Tea", code: "T1", area: "" })
  read_export(db, 1, text, now: utc("12:00", day))
}

fn TillExport.of(self, item_id: Text) -> List<Movement> {
  tally = @tallies.get((1, item_id)) else return []
  tally.by_key.map((_, pasted) => pasted.movement)
}

test "rows add up only if their item, kind, receipt and minute all match" {
  text = """
    Time,CODE,Price,Quantity,Day, Receipt,Price
    09:10:05,M1,1.20,1,2027-03-01,R3
    9:10,M1,,4,2027-03-01,R4
    09:10:40, m1 ,,2,2027-03-01,r3
    09:10,M1,,-8,2027-03-01,R3
    09:11,M1,,16,2027-03-01,R3
    09:10,'007,,32,2027-03-01,R3
    """
  found = read_in_london(text.replace(",", each(",", "\t")).replace("\n", each("\n", "\r\n")))
  minute = utc("09:10")
  returned = Movement { ..sold("R3", 8, minute), kind: :refund }
  expect found.of("milk")
    == [sold("R3", 3, minute), sold("R4", 4, minute), returned, sold("R3", 16, minute + 1)]
  expect found.of("oats") == [sold("R3", 32, minute)] and found.skipped == Skipped {}
}

test "a row with a blank or unlisted code is skipped, unchecked" {
  found =
    read_in_london("{headings}\n,never,noon,X9,0.35\nR1,,,x9,1,2,3\n,,,T1\n,,,Rice\nTotal\n,,,,")
  expect found.tallies.size == 0
  expect found.skipped == Skipped { codes: ["X9", "T1", "Rice"], uncoded: 1 }
}

test "one wrong row refuses them all, with its line and the reason" {
  for (row, reason) in [
    ("R2,2027-03-01,12:01,M1,1", "hasn't come yet"),
    ("R2,01/03/2027,09:00,M1,1", "The day has to be"),
    ("R2,2027-02-29,09:00,M1,1", "The day has to be"),
    ("R2,2027-02-08,07:59,M1,1", "over 21 days"),
    ("R2,0001-01-01,00:00,M1,1", "over 21 days"),
    ("R2,9999-12-31,23:59,M1,1", "hasn't come yet"),
    ("R2,2027-03-01,9:00 AM,M1,1", "24-hour"),
    ("R2,2027-02-28,24:00,M1,1", "24-hour"),
    ("R2,2027-03-01,09:00,M1,0", "whole number"),
    ("R2,2027-03-01,09:00,M1,1.5", "whole number"),
    ("R2,2027-03-01,09:00,M1,1000000", "whole number"),
    ("R2,2027-03-01,09:00,M1,-1000000", "whole number"),
    ("R2,2027-03-01,09:00,M1,-9223372036854775808", "whole number"),
    ("R2,2027-03-01,09:00,M1", "whole number"),
    (" ,2027-03-01,09:00,M1,1", "receipt is blank"),
    ("r1,2027-03-01,09:00:30,M1,999999", "add up to over"),
    ("R2,2027-03-01,09:00,M1,1,000", "more cells"),
  ] {
    expect read_in_london("{headings}\nR1,2027-03-01,09:00,M1,1\n{row}") fails e
      and e.message.starts_with("Line 3: ")
      and e.message.contains(reason)
  }

  expect read_in_london("\n{headings}\n\n{"é".repeat(61)},2027-03-01,09:00,M1,1") fails e
    and e.message.starts_with("Line 4: The receipt has over 60")
}

test "a row may be at each limit" {
  long = "é".repeat(60)
  found =
    read_in_london("{headings}\n{long},2027-03-01,12:00:59,M1,999999\nR,2027-02-08,8:00,M1,-999999")
  expect found.of("milk").map(it => it.change()) == [-999_999, 999_999]
}

test "each of the five headings has to be there once" {
  text = each("", "Receipt,Day,Time,Code", "Receipt,Day,Time,Code,Quantity,day")
  expect read_in_london(text) fails e and e.message.contains("each once")
}

test "times are on the shop's clock, and one that it skips or repeats is refused" {
  found = read_in_london("{headings}\nR1,2027-10-31,00:59,M1,1", day: "2027-10-31")
  expect found.of("milk") == [sold("R1", 1, utc("23:59", "2027-10-30"))]
  (day, reason) = each(("2027-10-31", "twice"), ("2027-03-28", "skip"))
  expect read_in_london("{headings}\nR1,{day},01:30,M1,1", day) fails e
    and e.message.starts_with("Line 2: ")
    and e.message.contains(reason)
}

test "ignored cells may have commas and inch marks, but can't swallow another row or cell" {
  top = "Size, if any\tReceipt\tDay\tTime\tCode\tQuantity"
  pizza = "12\"\tR2\t2027-03-01\t09:00\tM1\t1"
  expect read_in_london("{top}\n{pizza}").of("milk") == [sold("R2", 1, utc("09:00"))]
  expect read_in_london("{top}\n\"Big\tR1\t2027-03-01\t09:00\tX9\t1\n{pizza}") fails e
    and e.message.starts_with("Line 2: A stray quotation mark")

  shifted = "Receipt,Day,Time,Code,Name,Size,Quantity,Price\nR1,2027-03-01,09:00,M1,\"Big,12\",1,5"
  expect read_in_london(shifted.replace(",", "\t")) fails e
    and e.message.starts_with("Line 2: A stray quotation mark")
}

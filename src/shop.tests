// The shop that the scenes share, and their calls to the server. on_screen.tests has what they do
// in a tab. A scene starts just after 09:00 UTC on Monday, March 1, 2027.
import calls { ExportCall, Seen }
import server/scenarios { TestClient }
import ../share/stock { Counted, Kind, Moved }
import ./decisions
import ./entries
import ./history { Working }
import ./item_import
import ./items { Details }
import ./people { invited }
import ./restoring
import ./results { Line }
import ./shop_clock { at }
import ./stocktakes { Plan, Progress }

pub fn supervisor(name: Str = "sue") -> TestClient { invited(name, :supervisor).0 }

pub fn plan_for(clock: Str, day: Str = "2027-03-01") -> Plan {
  Plan { name: "Spring count", moment: at(clock, day), zone: "UTC" }
}

// ## Shops to start from

// Sue supervises, and Ann is one of her staff. `milk` and `tea` are the ids of the two items.
pub data Shop { sue: TestClient, ann: TestClient, milk: Text, tea: Text }

// Opens stock count 1. The books say that there are 40 of milk and 10 of tea.
pub fn open_shop(moment: Str = "08:00") -> Shop {
  sue = supervisor()
  id = sue.send(Server.stocktakes.open(plan_for(moment)))
  milk =
    sue.send(Server.items.add(id, Details { name: "Milk", code: "M1", area: "Chiller", book: 40 }))
  tea = sue.send(Server.items.add(id, Details { name: "Tea", area: "Aisle 1", book: 10 }))
  Shop { sue, ann: invited("ann").0, milk, tea }
}

// It's 12:00. Milk is M1, and was counted as 40 at 11:00. Tea is T1.
pub fn shop_at_noon(moment: Str = "08:00") -> Shop {
  shop = open_shop(moment)
  _ = shop.sue.send(Server.item_import.paste(1, "Name,Code\nTea,T1"))
  scenarios.wait(3h)
  _ = shop.ann.send(counting(shop.milk, 40, "11:00"))
  shop
}

// Ann logs milk's first movement, and strikes it out.
pub fn shop_with_struck(kind: Kind, quantity: Moved, clock: Str) -> Shop {
  shop = shop_at_noon()
  _ = shop.ann.send(moving(shop.milk, kind, quantity, clock))
  expect shop.ann.send(strike_at(shop, 1)).figure == 40
  shop
}

// ## Things to do

pub fn counting(item_id: Str, quantity: Counted, clock: Str) -> ExportCall<Line> {
  Server.entries.count(1, item_id, quantity, at(clock))
}

pub fn moving(item_id: Str, kind: Kind, quantity: Moved, clock: Str) -> ExportCall<Line> {
  Server.entries.log(1, item_id, kind, quantity, at(clock))
}

// These two are for milk's entries. At noon, its count is at position 0.
pub fn strike_at(shop: Shop, position: Int) -> ExportCall<Line> {
  Server.entries.strike(1, shop.milk, position)
}

pub fn restore_at(shop: Shop, position: Int) -> ExportCall<Line> {
  Server.restoring.restore(1, shop.milk, position)
}

pub fn accepting(line: Line) -> ExportCall<()> {
  Server.decisions.accept(1, Seen.of(List.filled(1, line)))
}

pub fn accept_milk(shop: Shop) { shop.sue.send(accepting(milk_in(shop))) }

pub fn closing(unsettled: Int, accepted: List<Text> = []) -> ExportCall<()> {
  Server.stocktakes.close(1, Seen.of(Progress { accepted, unsettled }))
}

// ## Reading back

pub fn line_of(viewer: TestClient, item_id: Str) -> Line {
  lines = viewer.send(Server.results.sheet(1)).lines
  lines.first_where(line => line.id == item_id) else panic("not listed")
}

pub fn milk_in(shop: Shop) -> Line { line_of(shop.sue, shop.milk) }
pub fn milk_history(shop: Shop) -> Working { shop.sue.send(Server.history.of_item(1, shop.milk)) }

// When each entry for milk is timed, in minutes after the official moment.
pub fn entered_minutes(shop: Shop) -> List<Int> {
  working = milk_history(shop)
  working.events.map(event => match event.fact {
    :counted(count) => count.minute - working.heading.moment
    :moved(movement) => movement.minute - working.heading.moment
    else => panic("not an entry")
  })
}

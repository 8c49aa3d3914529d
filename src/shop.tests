// What the scenes share. A scene starts just after 09:00 UTC on Monday, March 1, 2027.
import calls { ExportCall, Seen }
import test_server
import test_tabs { BrowserTab, css, wait }
import server/scenarios { TestClient }
import ../share/stock { Counted, Kind, Moved }
import ./decisions
import ./entries
import ./items { Details }
import ./people { invited }
import ./results { Line }
import ./shop_clock { at }
import ./stocktakes { Plan, Progress }

pub fn supervisor(name: Str = "sue") -> TestClient { invited(name, :supervisor).0 }

pub fn plan_for(clock: Str, day: Str = "2027-03-01") -> Plan {
  Plan { name: "Spring count", moment: at(clock, day), zone: "UTC" }
}

// Sue supervises, and Ann is one of her staff. `milk` and `tea` are the ids of the two items.
pub data Shop { sue: TestClient, ann: TestClient, milk: Text, tea: Text }

// Opens stock count 1. The books say that there are 40 of milk and 10 of tea.
pub fn open_shop(moment: Str = "08:00") -> Shop {
  sue = supervisor()
  id = sue.send(Server.stocktakes.open(plan_for(moment)))
  milk =
    sue.send(Server.items.add(id, Details { name: "Milk", code: "M1", area: "Chiller", book: 40 }))
  tea = sue.send(Server.items.add(id, Details { name: "Tea", area: "Aisle 1", book: 10 }))
  Shop { sue, ann: invited("ann").0, milk, tea }
}

pub fn counting(item_id: Str, quantity: Counted, clock: Str) -> ExportCall<Line> {
  Server.entries.count(1, item_id, quantity, at(clock))
}

pub fn moving(item_id: Str, kind: Kind, quantity: Moved, clock: Str) -> ExportCall<Line> {
  Server.entries.log(1, item_id, kind, quantity, at(clock))
}

pub fn accepting(line: Line) -> ExportCall<()> {
  Server.decisions.accept(1, Seen.of(List.filled(1, line)))
}

pub fn closing(unsettled: Int, accepted: List<Text> = []) -> ExportCall<()> {
  Server.stocktakes.close(1, Seen.of(Progress { accepted, unsettled }))
}

pub fn line_of(viewer: TestClient, item_id: Str) -> Line {
  lines = viewer.send(Server.results.sheet(1)).lines
  lines.first_where(line => line.id == item_id) else panic("not listed")
}

// The text of each element that matches, with ordinary spaces in its times.
pub fn shown(tab: BrowserTab, selector: Str) -> List<Text> {
  tab.texts(css(selector)).map(text => text.replace("\u{202f}", " "))
}

pub fn says(tab: BrowserTab, words: Str) -> Bool {
  shown(tab, "body").any(text => text.contains(words))
}

// The server gets the press, and the page gives up waiting for its reply.
pub fn press_unanswered(tab: BrowserTab, button: Str) {
  tab.set_network(:lost_reply(test_server.every_time))
  tab.click(button)
  wait(70s)
  tab.set_network(:ok)
}

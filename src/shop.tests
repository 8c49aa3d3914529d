// What the scenes share. A scene starts just after 09:00 UTC on Monday, March 1, 2027.
import test_tabs { BrowserTab, css }
import server/scenarios { TestClient }
import ./items { Details }
import ./people { invited }
import ./shop_clock { at }
import ./stocktakes { Plan }

pub fn supervisor(name: Str = "sue") -> TestClient { invited(name, :supervisor).0 }

pub fn plan_for(clock: Str, day: Str = "2027-03-01") -> Plan {
  Plan { name: "Spring count", moment: at(clock, day), zone: "UTC" }
}

// Sue supervises, and Ann is one of her staff. `milk` and `tea` are the ids of the two items.
pub data Shop { sue: TestClient, ann: TestClient, milk: Text, tea: Text }

// Opens stock count 1. The books say that there are 40 of milk and 10 of tea.
pub fn open_shop(moment: Str = "08:00") -> Shop {
  sue = supervisor()
  id = sue.send(Server.stocktakes.open(plan_for(moment)))
  milk =
    sue.send(Server.items.add(id, Details { name: "Milk", code: "M1", area: "Chiller", book: 40 }))
  tea = sue.send(Server.items.add(id, Details { name: "Tea", area: "Aisle 1", book: 10 }))
  Shop { sue, ann: invited("ann").0, milk, tea }
}

// The text of each element that matches, with ordinary spaces in its times.
pub fn shown(tab: BrowserTab, selector: Str) -> List<Text> {
  tab.texts(css(selector)).map(text => text.replace("\u{202f}", " "))
}

pub fn says(tab: BrowserTab, words: Str) -> Bool {
  shown(tab, "body").any(text => text.contains(words))
}

// What the scenes share. A scene starts just after 09:00 UTC on Monday, March 1, 2027.
import test_tabs { BrowserTab, css }
import server/scenarios { TestClient }
import ./people { invited }
import ./shop_clock { at }
import ./stocktakes { Plan }

pub fn supervisor(name: Str = "sue") -> TestClient { invited(name, :supervisor).0 }

pub fn plan_for(clock: Str, day: Str = "2027-03-01") -> Plan {
  Plan { name: "Spring count", moment: at(clock, day), zone: "UTC" }
}

// The text of each element that matches, with ordinary spaces in its times.
pub fn shown(tab: BrowserTab, selector: Str) -> List<Text> {
  tab.texts(css(selector)).map(text => text.replace("\u{202f}", " "))
}

pub fn says(tab: BrowserTab, words: Str) -> Bool {
  shown(tab, "body").any(text => text.contains(words))
}

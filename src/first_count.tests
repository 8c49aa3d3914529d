// Follows the example in README.md, press by press.
import csv
import test_tabs { BrowserTab, css }
import server/scenarios
import ./account { sign_in_by_form }
import ./main { play }
import ./on_screen { choose_item, shown }

with scenarios, test_tabs

fn give_time(tab: BrowserTab, clock: Str, day: Str) {
  tab.click("Earlier")
  tab.type(css("[type=time]"), clock)
  tab.type("Day", day)
}

test "README's example works by day, just after midnight, and after the clocks have changed" {
  set_time_limit(2m)
  play(() => {
    (delay, zone, yesterday) = each(
      (0h, "UTC", "2027-02-28"),
      (6h, "Asia/Tokyo", "2027-03-01"),
      (24h * 14, "America/New_York", "2027-03-14"),
    )
    scenarios.kill()
    scenarios.wait(delay)
    scenarios.start([])
    tab = test_tabs.open_blank_tab("laptop")
    tab.set_time_zone(zone)
    tab.visit("/")
    sign_in_by_form(tab, "admin", "a-password")

    tab.click("Open a stock count")
    tab.type("Name", "First count")
    tab.type("Day", yesterday)
    tab.type("Time", "08:00")
    tab.click("Open the count")

    tab.click("Paste from a spreadsheet")
    tab.type("Rows", "Name,Code,Books\nMilk,M1,42")
    tab.click("Import")

    tab.click("Count")
    tab.click("Count Milk")
    tab.type("How many are there?", "47")
    give_time(tab, "11:00", yesterday)
    tab.click("Save the count")

    tab.click("In and out")
    for (kind, quantity, clock) in [("Sale", "5", "09:00"), ("Delivery", "12", "10:00")] {
      choose_item(tab, "Milk")
      tab.click(css("label", text: kind))
      tab.type("How many?", quantity)
      give_time(tab, clock, yesterday)
      tab.click("Log it")
    }

    tab.click("Results")
    tab.click("Milk")
    expect shown(tab, ".sum tbody tr") == [
      "11:00 AM Counted by Admin 47",
      "10:00 AM Delivery of 12, reversed −12 35",
      "9:00 AM Sale of 5, reversed +5 40",
      "8:00 AM At the official moment 40",
    ]

    tab.click("Accept Milk")
    tab.click("Results")
    tab.click("Download")
    expect csv.rows(tab.downloads()[0].text(), ',').map(row => row[8..].join(","))
      == ["Accepted stock,Books,Difference", "40,42,-2"]
  })
}

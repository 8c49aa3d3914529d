import test_tabs { css }
import server/scenarios
import ./account { joined }
import ./main { play }
import ./on_screen { milk_screen, says, shown }
import ./shop { Shop, counting, moving, open_shop }
import ./shop_clock { at }
import ./entries

with scenarios, test_tabs

// Only the two movements in the middle lie between 7:30 and 8:30.
pub fn trade_milk(shop: Shop) {
  _ = shop.ann.send(moving(shop.milk, :delivery, 12, "08:20"))
  _ = shop.ann.send(moving(shop.milk, :sale, 1, "07:00"))
  _ = shop.ann.send(moving(shop.milk, :sale, 3, "07:45"))
  _ = shop.ann.send(moving(shop.milk, :sale, 20, "08:50"))
}

test "the arithmetic of a late count is shown step by step" {
  play(() => {
    shop = open_shop("07:30")
    trade_milk(shop)
    _ = shop.ann.send(counting(shop.milk, 47, "08:40"))
    tab = shop.sue.open_tab(milk_screen(shop))
    expect tab.is_visible("Rolled back 1 h 10 min")
    expect shown(tab, ".sum td:first-child") == ["8:40 AM", "8:20 AM", "7:45 AM", "7:30 AM"]
    expect shown(tab, ".sum td:nth-child(2)") == [
      "Counted by ann",
      "Delivery of 12, reversed",
      "Sale of 3, reversed",
      "At the official moment",
    ]
    expect shown(tab, ".sum td.number") == ["47", "−12", "35", "+3", "38", "38"]
    expect shown(tab, ".stats dd") == ["47", "38", "40", "−2"]
  })
}

test "a count from the day before is rolled forward, and staff see no book figure" {
  play(() => {
    shop = open_shop("08:30")
    trade_milk(shop)
    _ = shop.ann.send(Server.entries.count(1, shop.milk, 30, at("20:00", "2027-02-28")))
    tab = shop.ann.open_tab(milk_screen(shop))
    expect tab.is_visible("Rolled forward 12 h 30 min")
    expect shown(tab, ".sum td:first-child")[0] == "8:00 PM, Feb 28"
    expect shown(tab, ".sum td.number") == ["30", "−1", "29", "−3", "26", "+12", "38", "38"]
    expect shown(tab, ".stats dd") == ["30", "38"]
  })
}

test "a clash shows no result, until the mistaken sale is struck out" {
  play(() => {
    shop = open_shop()
    _ = shop.sue.send(counting(shop.milk, 40, "08:30"))
    _ = shop.sue.send(moving(shop.milk, :sale, 1, "08:32"))
    _ = shop.ann.send(moving(shop.milk, :sale, 2, "08:30"))
    address = milk_screen(shop)
    expect joined("bo").open_tab(address).count(css(".events button")) == 0

    tab = shop.ann.open_tab(address)
    expect says(tab, "Sale of 2 in the same minute as the count.") and shown(tab, ".sum").is_empty()
    tab.click(css(".events button"))
    tab.click("Strike it out")
    expect says(tab, "Sale of 1 just 2 min after the count.")
    expect shown(tab, ".struck") == ["Sale of 2 at 8:30 AM"]
    expect shown(tab, ".events small")[0] == "ann, entered at 9:00 AM. Struck out by ann"
    expect shown(tab, ".sum td.number") == ["40", "40"]
  })
}

test "the timeline puts each thing in its place, and fills in what's applied" {
  play(() => {
    shop = open_shop("07:20")
    trade_milk(shop)
    _ = shop.ann.send(counting(shop.milk, 47, "08:40"))
    tab = shop.ann.open_tab(milk_screen(shop))
    expect shown(tab, ".mark") == ["−1", "−3", "+12", "−20"]
    expect shown(tab, ".mark.applied") == ["−3", "+12"] and shown(tab, ".mark.up") == ["+12"]

    // It runs for the 120 minutes from 7:00 to 9:00.
    for (part, style) in [
      (".pin.moment", "left: 16.6"),
      (".rolled", "left: 16.6"),
      (".rolled", "width: 66.6"),
      (".mark.applied:not(.up)", "left: 37.5"),
      (".margin", "left: 79.1"),
      (".margin", "width: 8.3"),
      (".pin.count", "left: 83.3"),
    ] {
      expect (tab.attribute(css(part), "style") else "").contains(style)
    }
  })
}

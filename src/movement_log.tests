import test_tabs { BrowserTab, css }
import server/scenarios
import ./items { Details }
import ./main { play }
import ./item_import
import ./on_screen { choose_item, shown }
import ./shop { moving, open_shop }

with scenarios, test_tabs

fn log_milk(tab: BrowserTab, quantity: Str, clock: Str) {
  choose_item(tab, "M1")
  tab.type("How many?", quantity)
  tab.type(css("[type=time]"), clock)
  tab.click("Log it")
}

test "a page of notes is typed up, and listed in the order that things happened" {
  play(() => {
    shop = open_shop()
    _ = shop.sue.send(Server.items.add(1, Details { name: "Mints", code: "M12" }))
    _ = shop.sue.send(moving(shop.tea, :waste, 1, "08:15"))
    tab = shop.ann.open_tab("/movements")
    tab.click("Earlier")
    tab.click("Delivery")
    tab.type("Receipt or note no.", "DN-7")
    log_milk(tab, "12", "08:20")
    tab.type("Day", "2027-02-28")
    log_milk(tab, "3", "17:00")
    log_milk(tab, "2", "17:30")
    expect shown(tab, "td .item-link") == ["Milk", "Tea", "Milk", "Milk"]
    expect shown(tab, "td:nth-child(2)")
      == ["8:20 AM", "8:15 AM", "5:30 PM, Feb 28", "5:00 PM, Feb 28"]
    expect shown(tab, "td:nth-child(3)") == ["Delivery DN-7", "Waste", "Sale", "Sale"]
    expect shown(tab, "td:nth-child(4)") == ["+12", "−1", "−2", "−3"]
    expect shown(tab, "td:nth-child(5)") == ["Strike out", "", "Strike out", "Strike out"]

    tab.visit("/movements?search=sue")
    expect shown(tab, "td:nth-child(4)") == ["−1"]
    tab.visit("/movements?filter=kind:sale")
    expect shown(tab, "td:nth-child(4)") == ["−2", "−3"]
  })
}

test "a search or a filter that would keep the server busy is refused" {
  play(() => {
    ann = open_shop().ann
    long = "kind:sale,".repeat(1000)
    for query in [Query { search: long }, Query { filter: long }] {
      expect ann.send(Server.movement_log.page(query)) fails e and e.kind is :invalid
    }
  })
}

test "typing an item's whole name logs that item, and not another that contains it" {
  play(() => {
    shop = open_shop()
    row = each("Almond milk #,,", "Oats #,MILK-#,", "Oats #,,Aisle of milk")
    rows = List.filled_by(50, n => row.replace("#", "{n}")).join("\n")
    _ = shop.sue.send(Server.item_import.paste(1, "Name,Code,Area\n{rows}"))
    tab = shop.ann.open_tab("/movements")
    choose_item(tab, each("Milk", "milk"))
    tab.type("How many?", "2")
    tab.click("Log it")
    expect shown(tab, "td .item-link") == ["Milk"]
  })
}

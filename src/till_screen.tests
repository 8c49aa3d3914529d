import test_tabs { BrowserTab }
import server/scenarios
import ./main { play }
import ./on_screen { milk_screen, says, shown }
import ./shop { Shop, accept_milk, closing, counting, milk_in, moving, shop_at_noon, supervisor }
import ./till_shop { paste, till_text }

with scenarios, test_tabs

fn previewing(shop: Shop, rows: [Str]) -> BrowserTab {
  tab = shop.sue.open_tab("/movements")
  tab.click("Paste the till's sales")
  tab.type("Rows", till_text(rows))
  tab.click("Preview")
  tab
}

test "a supervisor mends a wrong row, reads the preview, and saves" {
  play(() => {
    shop = shop_at_noon()
    _ = paste(shop, till_text(["R1,09:00,M1,1"]))
    _ = shop.ann.send(counting(shop.tea, 10, "11:00"))
    accept_milk(shop)
    tab = previewing(shop, [
      "R1,09:00,M1,1", "R2,10:00,M1,two", "R3,11:00,T1,1", "R3,11:00,X9,1", "R3,11:00,,1",
    ])
    expect says(tab, "Line 3: The quantity has to be a whole number")
    tab.type("Rows", tab.value("Rows").replace("two", "2"))
    tab.click("Preview")
    expect shown(tab, ".stats dd") == ["2", "1"]
    expect says(tab, "no item has the code: X9") and says(tab, "with no code: 1 row")
    expect shown(tab, "form .alert")
      == ["Accepted, and will be sent back: Milk", "Will need a recount: Tea"]
    expect milk_in(shop).figure == 41
    tab.set_network(each(:ok, :lost_reply(1)))
    tab.click("Save")
    expect test_tabs.becomes_true(10s, () => says(tab, "Saved 2 movements."))
    expect milk_in(shop).figure == 43 and tab.value("Rows") == ""
  })
}

test "nothing is chosen in advance, and the effects follow the choices" {
  play(() => {
    shop = shop_at_noon()
    _ = shop.ann.send(moving(shop.milk, :sale, 2, "09:12"))
    _ = shop.ann.send(moving(shop.milk, :sale, 1, "10:00"))
    accept_milk(shop)
    tab = previewing(shop, ["R1,09:10,M1,2", "R2,10:05,M1,1"])
    expect shown(tab, "td:nth-child(2)") == ["Sale of 2 at 9:12 AM", "Sale of 1 at 10:00 AM"]
    expect shown(tab, "td:nth-child(3)")
      == ["Sale of 2 at 9:10 AM (R1)", "Sale of 1 at 10:05 AM (R2)"]
    expect shown(tab, "[aria-pressed=true]").is_empty() and tab.is_disabled("Save")
    keep_first = test_tabs.css("tbody tr:first-child button", text: "Keep")
    tab.click(keep_first)
    expect says(tab, "Make 1 more choice") and tab.is_disabled("Save")
    tab.click("Strike them all out")
    expect says(tab, "No accepted result will be sent back.")
    tab.click(keep_first)
    expect says(tab, "will be sent back: Milk")
    tab.click("Save")
    expect milk_in(shop).figure == 45
  })
}

test "a preview that has gone stale is shown afresh, and an answer for all doesn't cover what's new" {
  play(() => {
    shop = shop_at_noon()
    _ = shop.ann.send(moving(shop.milk, :sale, 2, "09:12"))
    tab = previewing(shop, ["R1,09:10,M1,2"])
    tab.click("Strike them all out")
    _ = shop.ann.send(moving(shop.milk, :sale, 1, "09:11"))
    tab.click("Save")
    expect says(tab, "nothing was saved") and says(tab, "2 typed movements look like the till's")
    expect shown(tab, "[aria-pressed=true]") == ["Strike out"] and tab.is_disabled("Save")
    expect milk_in(shop).figure == 43
    tab.click("Keep them all")
    tab.click("Save")
    expect milk_in(shop).figure == 45 and not says(tab, "nothing was saved")
  })
}

test "a choice whose effects haven't arrived can't be saved" {
  play(() => {
    shop = shop_at_noon()
    _ = shop.ann.send(moving(shop.milk, :sale, 2, "09:12"))
    accept_milk(shop)
    tab = previewing(shop, ["R1,09:10,M1,2"])
    tab.click("Strike them all out")
    tab.set_network(:offline)
    tab.click("Keep them all")
    test_tabs.wait(1m)
    expect tab.is_disabled("Save") and not says(tab, "No accepted result")
    tab.set_network(:ok)
    tab.click("Preview again")
    expect says(tab, "will be sent back: Milk")
  })
}

test "another supervisor sees a paste, and undoes it after confirming" {
  play(() => {
    shop = shop_at_noon()
    tab = supervisor("sam").open_tab("/counts/1/till")
    expect says(tab, "Nothing has been pasted.")
    _ = shop.ann.send(moving(shop.milk, :sale, 2, "09:12"))
    _ = paste(shop, till_text(["R0,08:00,M1,1"]))
    rows: [Str] = ["R0,08:00,M1,1", "R2,10:00,M1,3", "R3,10:30,T1,1", "R1,09:10,M1,2"]
    _ = paste(shop, till_text(rows), for_all: :strike)
    tab.reload()
    expect shown(tab, "tbody tr:first-child td")
      == ["sue", "12:00 PM", "3", "9:10 AM", "10:30 AM", "Undo"]
    tab.click(test_tabs.css("tbody tr:first-child button"))
    expect says(tab, "It struck out 1 typed movement, which will stay struck out unless restored.")
    expect milk_in(shop).figure == 46
    tab.click("Undo it")
    expect shown(tab, "td:last-child") == ["Undone by sam", "Undo"] and milk_in(shop).figure == 41

    shop.sue.send(closing(unsettled: 2))
    tab.visit("/counts/1")
    tab.click("Till pastes")
    expect shown(tab, "td:last-child") == ["Undone by sam", ""] and not tab.is_visible("Preview")
  })
}

test "staff aren't offered the till's screen, and can't open it" {
  play(() => {
    tab = shop_at_noon().ann.open_tab("/movements")
    expect tab.is_visible("Log it") and not says(tab, "Paste the till's")
    tab.visit("/counts/1/till")
    expect not says(tab, "Paste")
  })
}

test "the log and the history say which movements are from the till" {
  play(() => {
    shop = shop_at_noon()
    _ = shop.sue.send(moving(shop.milk, :sale, 1, "08:30"))
    _ = paste(shop, till_text(["R1,10:57,M1,2"]))
    tab = shop.ann.open_tab("/movements")
    expect shown(tab, "td:first-child small") == ["From the till, by sue", "Logged by sue"]
    tab.visit(milk_screen(shop))
    expect shown(tab, ".events small") == [
      "From the till. sue, entered at 12:00 PM",
      "sue, entered at 12:00 PM",
      "ann, entered at 12:00 PM",
    ]
    expect says(tab, "Close call") and says(tab, "Sale of 2 just 3 min before the count")
  })
}

test "a choice on the second page of questions stays on that page" {
  play(() => {
    shop = shop_at_noon()
    for quantity in 1..=26 {
      _ = shop.ann.send(moving(shop.milk, :sale, quantity, "09:12"))
    }

    tab = previewing(shop, ["R1,09:10,M1,2"])
    tab.click("Strike them all out")
    tab.click("Page 2")
    tab.click(test_tabs.css("tbody button", text: "Keep"))
    expect shown(tab, "tbody [aria-pressed=true]") == ["Keep"]
    tab.click("Save")
    expect milk_in(shop).figure == 68
  })
}

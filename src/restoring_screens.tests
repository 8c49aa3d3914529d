import test_tabs { BrowserTab, css }
import server/scenarios
import ./main { play }
import ./on_screen { milk_screen, says, shown }
import ./shop { closing, milk_in, moving, shop_at_noon, shop_with_struck, strike_at, supervisor }
import ./shop_clock { at }
import ./entries
import ./till_shop { paste, till_text }

with scenarios, test_tabs

fn restore_button() -> Text { css("button[aria-label^=Restore]") }

fn restore_in(tab: BrowserTab) {
  tab.click(restore_button())
  tab.click("Restore it")
}

test "a delivery is struck out and restored twice, and the history says who did each" {
  play(() => {
    shop = shop_at_noon()
    _ = shop.ann.send(Server.entries.log(1, shop.milk, :delivery, 6, at("09:00"), "D1"))
    strike = strike_at(shop, 1)
    expect shop.ann.send(strike).figure == 40
    tab = shop.sue.open_tab(milk_screen(shop))
    tab.click(restore_button())
    expect says(tab, "Milk: Delivery of 6 at 9:00 AM (D1). It will stand again")
    tab.click("Cancel")
    expect milk_in(shop).figure == 40
    restore_in(tab)
    expect says(tab, "Restored. Milk: 34") and shown(tab, ".struck").is_empty()
    expect shown(tab, ".sum td:nth-child(2)")
      == ["Counted by ann", "Delivery of 6, reversed", "At the official moment"]

    tab.visit("/movements")
    expect shown(tab, "td:first-child small") == ["Logged by ann"]
    expect shown(tab, "td:not(:first-child)") == ["9:00 AM", "Delivery D1", "+6", "Strike out"]

    expect shop.ann.send(strike).figure == 40
    other_tab = supervisor("sam").open_tab(milk_screen(shop))
    once = "ann, entered at 12:00 PM. Struck out by ann. Restored by sue. Struck out by ann"
    expect shown(other_tab, ".events small")[0] == once
    restore_in(other_tab)
    expect shown(other_tab, ".events small")[0] == "{once}. Restored by sam"
    expect milk_in(shop).figure == 34
  })
}

test "a till movement is restored from the log, and is still marked as the till's" {
  play(() => {
    shop = shop_at_noon()
    _ = paste(shop, till_text(["R1,09:00,M1,2", "R2,10:00,M1,3"]))
    _ = shop.sue.send(strike_at(shop, 2))
    tab = supervisor("sam").open_tab("/movements")
    expect shown(tab, "td:last-child :is(.badge, button)")
      == ["Struck out", "Restore", "Strike out"]
    restore_in(tab)
    expect says(tab, "Restored. Milk: 45")
    expect shown(tab, "td:first-child small") == ["From the till, by sue", "From the till, by sue"]
    expect shown(tab, "td:last-child") == ["Strike out", "Strike out"]
  })
}

test "there's no Restore button for staff, for a count, or in a closed stock count" {
  play(() => {
    shop = shop_with_struck(:sale, 2, "09:00")
    _ = shop.ann.send(strike_at(shop, 0))
    for address in ["/movements", milk_screen(shop)] {
      staff_tab = shop.ann.open_tab(address)
      expect says(staff_tab, "Struck out") and staff_tab.count(restore_button()) == 0
    }

    tab = shop.sue.open_tab(milk_screen(shop))
    expect shown(tab, ".struck").size == 2 and tab.name_of(restore_button()).contains("Sale of 2")
    shop.sue.send(closing(unsettled: 2))
    tab.reload()
    expect shown(tab, ".struck").size == 2 and tab.count(restore_button()) == 0
  })
}

test "the second of two supervisors to confirm is told why it's refused" {
  play(() => {
    shop = shop_with_struck(:sale, 2, "09:00")
    address = each("/movements", milk_screen(shop))
    (first, second) = (shop.sue.open_tab(address), supervisor("sam").open_tab(address))
    second.click(restore_button())
    restore_in(first)

    // The second screen catches up behind its dialog.
    test_tabs.wait(10s)
    second.click("Restore it")
    expect says(second, "That movement isn't struck out.") and milk_in(shop).figure == 42
  })
}

test "a movement that has been typed again is shown beside the other, and asked about" {
  play(() => {
    shop = shop_with_struck(:delivery, 6, "09:00")
    _ = shop.ann.send(moving(shop.milk, :delivery, 6, "09:30"))
    tab = shop.sue.open_tab("/movements")
    restore_in(tab)
    expect says(tab, "Delivery of 6 at 9:00 AM. That looks like one that's already logged")
    expect says(tab, "a delivery of 6 at 09:30")
    tab.click("Cancel")
    expect milk_in(shop).figure == 34
    restore_in(tab)
    tab.click("It's separate, so restore it")
    expect milk_in(shop).figure == 28
  })
}

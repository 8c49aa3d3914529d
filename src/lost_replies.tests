// Scenes in which the server saves something, and the page never hears so.
import test_server
import test_tabs { BrowserTab, css, wait }
import server/scenarios
import ./entries
import ./history
import ./main { play }
import ./restoring { shop_with_struck }
import ./shop { Shop, says }
import ./till_shop { milk_in, shop_at_noon }

with scenarios, test_tabs

fn press_unanswered(tab: BrowserTab, button: Str) {
  tab.set_network(:lost_reply(test_server.every_time))
  tab.click(button)
  wait(70s)
  tab.set_network(:ok)
}

fn sales_of_milk(shop: Shop) -> Int {
  shop.sue.send(Server.history.of_item(1, shop.milk)).movements.size
}

fn fill_in_sale(tab: BrowserTab) {
  tab.click("Sale or delivery")
  tab.type("How many?", "1")
}

test "a sale from a fresh form is saved, and one that's sent again from the failed form isn't" {
  set_time_limit(2m)
  play(() => {
    shop = shop_at_noon(moment: "18:00")
    tab = shop.ann.open_tab("/counts/1/items/{shop.milk}")
    fill_in_sale(tab)
    press_unanswered(tab, "Log it")
    expect milk_in(shop).figure == 39
    if each(true, false) {
      tab.click("Cancel")
      wait(20m)
      fill_in_sale(tab)
      tab.click("Log it")
      expect sales_of_milk(shop) == 2 and says(tab, "Logged. Milk: 38")
    } else {
      tab.click("Log it")
      tab.type("Time", "12:00")
      for _ in 0..3 {
        wait(1s)
        tab.click("Log it")
      }

      expect sales_of_milk(shop) == 1 and milk_in(shop).figure == 39
    }
  })
}

test "a second restoring isn't called done until it's made" {
  set_time_limit(2m)
  play(() => {
    shop = shop_with_struck(:sale, 2, "09:00")
    tab = shop.sue.open_tab(each("/counts/1/items/{shop.milk}", "/movements"))
    restore = css("button[aria-label^=Restore]")
    tab.click(restore)
    press_unanswered(tab, "Restore it")
    expect shop.ann.send(Server.entries.strike(1, shop.milk, 1)).figure == 40
    wait(10s)
    tab.click(restore)
    tab.click("Restore it")
    expect not says(tab, "Restored. Milk") and says(tab, "press again")
    expect milk_in(shop).figure == 40
    wait(1s)
    tab.click(restore)
    tab.click("Restore it")
    expect says(tab, "Restored. Milk: 42") and milk_in(shop).figure == 42
  })
}

// Scenes on “In and out”, once a movement has been questioned as a lookalike.
import test_tabs { BrowserTab, css, wait }
import server/scenarios
import ./history
import ./main { play }
import ./shop { Shop, moving, says, shown }
import ./till_shop { milk_in, shop_at_noon }

with scenarios, test_tabs

const separate = "It's a separate one, so log it too"

// Tea and milk each had a delivery of 9 at 11:50.
fn shop_with_deliveries() -> Shop {
  shop = shop_at_noon(moment: "18:00")
  for item_id in [shop.tea, shop.milk] { _ = shop.ann.send(moving(item_id, :delivery, 9, "11:50")) }
  shop
}

fn choose_item(tab: BrowserTab, code: Str) {
  tab.type("Which item?", code)
  tab.press_in("Which item?", "enter")
}

fn with_tea_filled_in(shop: Shop) -> BrowserTab {
  tab = shop.ann.open_tab("/movements")
  choose_item(tab, "T1")
  tab.click("Delivery")
  tab.type("How many?", "9")
  tab
}

test "neither the tick nor the first try's time carries over to another item or kind" {
  set_time_limit(2m)
  play(() => {
    shop = shop_with_deliveries()
    tab = with_tea_filled_in(shop)
    tab.click("Log it")
    tab.click(separate)
    choose_item(tab, "M1")
    tab.click("Log it")
    expect milk_in(shop).figure == 49
    expect says(tab, "looks like one that's already logged") and not tab.is_checked(separate)

    wait(2m)
    tab.click("Sale")
    tab.type("How many?", "1")
    tab.click("Log it")
    expect milk_in(shop).figure == 48
    expect shown(tab, "tbody tr:first-child td")[1..4] == ["12:02 PM", "Sale", "−1"]
  })
}

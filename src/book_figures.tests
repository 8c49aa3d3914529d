// What becomes of the book figures when the official moment moves.
import test_tabs { BrowserTab }
import server/scenarios
import ./item_import
import ./main { play }
import ./shop { Shop, counting, line_of, moving, open_shop }
import ./shop_clock { at }
import ./stocktakes

with scenarios

// Tea has 43 on the books at 08:00, and none is missing.
fn shop_with_true_books() -> Shop {
  shop = open_shop()
  scenarios.wait(3h)
  _ = shop.sue.send(Server.item_import.paste(1, "Name,Books\nTea,43"))
  _ = shop.ann.send(moving(shop.tea, :sale, 3, "08:10"))
  _ = shop.ann.send(counting(shop.tea, 40, "11:00"))
  shop
}

test "moving the moment doesn't show a loss that never happened" with test_tabs {
  play(() => {
    shop = shop_with_true_books()
    tab = shop.sue.open_tab("/counts/1/setup")
    tab.click("Change the details")
    tab.type("Time", "08:30")
    tab.click("Save")
    tea = line_of(shop.sue, shop.tea)
    expect tea.figure == 43 and tea.difference == 0
    expect shop.sue.send(Server.stocktakes.current_plan(1)).moment == at("08:00")
  })
}

// Scenes in which the results move about just as a supervisor presses Accept.
import test_tabs { BoundingBox, BrowserTab, css, wait }
import server/scenarios
import ./main { play }
import ./shop { counting, line_of, says, shown }
import ./till_shop { milk_in, shop_at_noon }

with scenarios, test_tabs

// Clicks whatever is now where that box was.
fn click_where(tab: BrowserTab, aimed_at: BoundingBox) {
  body = tab.bounding_box(css("body"))
  (x, y) = (aimed_at.x + aimed_at.width / 2.0, aimed_at.y + aimed_at.height / 2.0)
  tab.point_at(css("body"), x - body.x, y - body.y)
  tab.pointer_down()
  tab.pointer_up()
}

test "a count that takes milk's place as the mouse nears Accept isn't accepted unseen" {
  play(() => {
    shop = shop_at_noon()
    tab = shop.sue.open_tab("/results")
    tab.hover(css("h1"))
    aimed_at = tab.bounding_box("Accept Milk")
    _ = shop.ann.send(counting(shop.tea, 999, "11:00"))
    wait(200ms)
    expect shown(tab, "td .item-link") == ["Tea", "Milk"]
    click_where(tab, aimed_at)
    expect line_of(shop.sue, shop.tea).status is :ready and milk_in(shop).status is :ready
    expect says(tab, "Nothing was accepted")

    wait(2s)
    tab.click("Accept Tea")
    tea = line_of(shop.sue, shop.tea)
    expect tea.status is :accepted and tea.figure == 999
  })
}

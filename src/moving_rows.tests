// Scenes in which the results move about just as a supervisor presses Accept.
import test_tabs { BoundingBox, BrowserTab, css, wait }
import server/scenarios
import ./account { signed_in }
import ./entries
import ./items { Details }
import ./main { play }
import ./on_screen { says, shown }
import ./results
import ./shop { Shop, accepting, counting, line_of, milk_in, moving, shop_at_noon }

with scenarios, test_tabs

// Clicks whatever is now where that box was.
fn click_where(tab: BrowserTab, aimed_at: BoundingBox) {
  body = tab.bounding_box(css("body"))
  (x, y) = (aimed_at.x + aimed_at.width / 2.0, aimed_at.y + aimed_at.height / 2.0)
  tab.point_at(css("body"), x - body.x, y - body.y)
  tab.pointer_down()
  tab.pointer_up()
}

test "a count that takes milk's place as the mouse nears Accept isn't accepted unseen" {
  play(() => {
    shop = shop_at_noon()
    tab = shop.sue.open_tab("/results")
    tab.hover(css("h1"))
    aimed_at = tab.bounding_box("Accept Milk")
    _ = shop.ann.send(counting(shop.tea, 999, "11:00"))
    wait(200ms)
    expect shown(tab, "td .item-link") == ["Tea", "Milk"]
    click_where(tab, aimed_at)
    expect line_of(shop.sue, shop.tea).status is :ready and milk_in(shop).status is :ready
    expect says(tab, "Nothing was accepted")

    wait(2s)
    tab.click("Accept Tea")
    tea = line_of(shop.sue, shop.tea)
    expect tea.status is :accepted and tea.figure == 999
  })
}

// Milk, oats and rice are ready, in that order. Jam is accepted, and tea hasn't been counted.
fn shop_with_rows() -> Shop {
  shop = shop_at_noon()
  for name in ["Jam", "Oats", "Rice"] {
    item_id = shop.sue.send(Server.items.add(1, Details { name, area: "Stockroom" }))
    _ = shop.ann.send(counting(item_id, 5, "11:00"))
    if name == "Jam" { shop.sue.send(accepting(line_of(shop.sue, item_id))) }
  }

  shop
}

fn accepted_names(shop: Shop) -> List<Text> {
  lines = shop.sue.send(Server.results.sheet(1)).lines
  lines.filter(line => line.status is :accepted).map(line => line.name)
}

type Goods = tea | milk | jam | oats | rice
type Work = count | late_sale | close_sale | strike_count | accept
type Jobs = List<(Work, Goods)> where it.size <= 2

// Someone else does it, if it can be done.
fn do_work(shop: Shop, work: Work, goods: Goods) {
  admin = signed_in("admin")
  lines = admin.send(Server.results.sheet(1)).lines
  line = lines.first_where(it => it.name.lower_ascii() == goods.name) else panic("not listed")
  _ = match work {
    :count => admin.post_call(counting(line.id, 999, "11:00"))
    :late_sale => admin.post_call(moving(line.id, :sale, 1, "09:00"))
    :close_sale => admin.post_call(moving(line.id, :sale, 1, "10:58"))
    :strike_count => admin.post_call(Server.entries.strike(1, line.id, 0))
    :accept => admin.post_call(accepting(line))
  }
}

type Aim = Int where 0 <= it <= 2
type Reaction = Int where 0 <= it <= 800

test "whatever others do, a click accepts the result that it was aimed at, or none" (
  earlier: Jobs,
  job: (Work, Goods),
  aim: Aim,
  reaction_ms: Reaction,
  is_scrolled: Bool,
) {
  set_time_limit(5m)
  play(() => {
    shop = shop_with_rows()
    for (work, goods) in earlier { do_work(shop, work, goods) }
    tab = shop.sue.open_tab("/results")
    if is_scrolled {
      tab.resize(1280, 400)
      tab.scroll_by(css("h1"), 0.0, 2000.0)
      wait(1s)
    }

    names = shown(tab, "tr:has([aria-label^=Accept]) .item-link")
    name = names[aim % names.size]
    (aimed_at, row) = (tab.bounding_box("Accept {name}"), css("tbody tr", showing: name))
    (was_shown, screen) = (tab.texts(row), tab.screen())
    do_work(shop, job.0, job.1)
    _ = test_tabs.becomes_true(2s, () => tab.screen() != screen)  // The work may not show at all.
    wait(Duration.from_ms(reaction_ms))
    is_untouched = tab.texts(row) == was_shown and tab.bounding_box("Accept {name}").y == aimed_at.y
    before = accepted_names(shop)
    click_where(tab, aimed_at)
    if tab.is_visible("Accept anyway") { tab.click("Accept anyway") }
    taken = accepted_names(shop).filter(it => not before.has(it))
    expect taken == if is_untouched { [name] } else { [] }
  })
}

test "no other button accepts a result that has only just arrived" {
  set_time_limit(2m)
  play(() => {
    shop = shop_with_rows()
    (address, button) = each(
      ("/results", "Accept the 4 that are ready"),
      ("/counts/1/items/{shop.tea}", "Accept Tea"),
    )
    tab = shop.sue.open_tab(address)
    _ = shop.ann.send(counting(shop.tea, 999, "11:00"))
    for (delay, is_taken) in [(800ms, false), (300ms, true)] {
      wait(delay)
      tab.click(button)
      if tab.is_visible("Accept them") { tab.click("Accept them") }
      expect accepted_names(shop).has("Tea") == is_taken
    }
  })
}

test "a supervisor's own work never stops their next Accept" {
  set_time_limit(2m)
  play(() => {
    shop = shop_with_rows()
    tab = shop.sue.open_tab("/counts/1/items/{shop.tea}")
    tab.click("Enter a count")
    tab.type("How many are there?", "9")
    tab.click("Save the count")
    tab.click("Accept Tea")
    tab.click("Results")
    tab.click("Ask for a recount of Milk")
    tab.click("Ask for the recount")
    tab.set_network(each(:ok, :lost_reply(1)))
    tab.click("Accept Oats")
    expect test_tabs.becomes_true(10s, () => shown(tab, "td .item-link") == ["Rice"])
    tab.click("Accept Rice")
    expect test_tabs.becomes_true(10s, () => shown(tab, "td .item-link").is_empty())
    expect accepted_names(shop) == ["Tea", "Jam", "Oats", "Rice"]
  })
}

test "a result that arrives after Back has shown the old ones isn't accepted unseen" {
  play(() => {
    shop = shop_at_noon()
    tab = shop.sue.open_tab("/results")
    tab.click("Milk")
    _ = shop.ann.send(counting(shop.tea, 999, "11:00"))
    wait(2s)
    tab.set_network(:late_reply(1500ms), only: "open_sheet")
    tab.back()
    aimed_at = tab.bounding_box("Accept Milk")
    expect shown(tab, "td .item-link") == ["Milk"]
    expect test_tabs.becomes_true(5s, () => tab.is_visible("Accept Tea"))
    wait(200ms)
    click_where(tab, aimed_at)
    expect accepted_names(shop).is_empty()
  })
}

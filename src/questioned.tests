// Scenes on “In and out”, once a movement has been questioned as a lookalike.
import test_tabs { BrowserTab, css, wait }
import extra/data_table { Query }
import server/scenarios
import ./entries
import ./main { play }
import ./movement_log
import ./on_screen { EntryForm, choose_item, press_unanswered, says, shown }
import ./shop { Shop, counting, line_of, milk_in, moving, open_shop, shop_at_noon }
import ./shop_clock { at }

with scenarios, test_tabs

const separate = "It's a separate one, so log it too"

test "a sale that looks like a colleague's is only logged once it's said to be separate" {
  play(() => {
    shop = open_shop()
    _ = shop.sue.send(counting(shop.milk, 40, "08:30"))
    _ = shop.sue.send(moving(shop.milk, :sale, 3, "08:10"))
    tab = shop.ann.open_tab("/movements")
    tab.click("Earlier")
    log_it = EntryForm.in_and_out.fill_in(tab, quantity: 3)
    tab.type(css("[type=time]"), "08:10")
    tab.click(log_it)
    expect says(tab, "looks like one that's already logged")
      and line_of(shop.sue, shop.milk).figure == 43
    tab.click(separate)
    tab.click(log_it)
    expect line_of(shop.sue, shop.milk).figure == 46 and not says(tab, "a separate one")
  })
}

// Tea and milk each had a delivery of 9 at 11:50.
fn shop_with_deliveries() -> Shop {
  shop = shop_at_noon(moment: "18:00")
  for item_id in [shop.tea, shop.milk] { _ = shop.ann.send(moving(item_id, :delivery, 9, "11:50")) }
  shop
}

fn with_tea_filled_in(shop: Shop) -> BrowserTab {
  tab = shop.ann.open_tab("/movements")
  choose_item(tab, "T1")
  tab.click("Delivery")
  tab.type("How many?", "9")
  tab
}

test "neither the tick nor the first try's time carries over to another item or kind" {
  set_time_limit(2m)
  play(() => {
    shop = shop_with_deliveries()
    tab = with_tea_filled_in(shop)
    tab.click("Log it")
    tab.click(separate)
    choose_item(tab, "M1")
    tab.click("Log it")
    expect milk_in(shop).figure == 49
    expect says(tab, "looks like one that's already logged") and not tab.is_checked(separate)

    wait(2m)
    tab.click("Sale")
    tab.type("How many?", "1")
    tab.click("Log it")
    expect milk_in(shop).figure == 48
    expect shown(tab, "tbody tr:first-child td")[1..4] == ["12:02 PM", "Sale", "−1"]
  })
}

type Part = item | kind | quantity | reference | time | day | just_now

// Whichever is changed, it still looks like one that's logged.
fn Part.change(self, tab: BrowserTab) {
  match self {
    :item => choose_item(tab, "M1")
    :kind => tab.click("Waste")
    :quantity => tab.type("How many?", "8")
    :reference => tab.type("Receipt or note no.", "D1")
    :time => tab.type(css("[type=time]"), "11:40")
    :day => tab.type("Day", "2027-02-28")
    :just_now => tab.click("Just now")
  }
}

fn movements_logged(shop: Shop) -> Int { shop.sue.send(Server.movement_log.page(Query {})).total }

test "a lookalike is saved only if that very one was questioned, and then ticked" {
  set_time_limit(2m)
  play(() => {
    (part, shop) = (Part.all[each(0..Part.all.size)], shop_with_deliveries())
    _ = shop.ann.send(moving(shop.tea, :waste, 9, "11:50"))
    _ = shop.ann.send(moving(shop.tea, :delivery, 8, "11:50"))
    _ = shop.ann.send(Server.entries.log(1, shop.tea, :delivery, 9, at("11:50", "2027-02-28")))
    tab = with_tea_filled_in(shop)
    tab.click("Earlier")
    tab.type(css("[type=time]"), "11:50")
    tab.click("Log it")
    tab.click(separate)
    part.change(tab)
    expect not tab.is_visible(separate)
    tab.click("Log it")
    expect movements_logged(shop) == 5 and not tab.is_checked(separate)
    tab.click(separate)
    wait(1s)
    tab.click("Log it")
    expect movements_logged(shop) == 6
  })
}

test "a change takes the box away even if it's taken back, and what changes nothing doesn't" {
  play(() => {
    tab = with_tea_filled_in(shop_with_deliveries())
    tab.click("Log it")
    tab.click(separate)
    tab.click("Just now")
    expect tab.is_checked(separate)
    if each(true, false) {
      for quantity in ["8", "9"] { tab.type("How many?", quantity) }
    } else {
      for choice in ["Earlier", "Just now"] { tab.click(choice) }
    }

    expect not tab.is_visible(separate)
  })
}

test "a questioned movement is asked for its time later, unless its item or kind has changed" {
  set_time_limit(2m)
  play(() => {
    (part, shop) = (each(Part.item, Part.kind, Part.reference), shop_with_deliveries())
    tab = with_tea_filled_in(shop)
    tab.click("Log it")
    wait(2m)
    tab.type("How many?", "1")
    part.change(tab)
    tab.click("Log it")
    is_new = part is :item | :kind
    expect says(tab, "You first tried to save this at 12:00 PM.") == not is_new
    expect movements_logged(shop) == if is_new { 3 } else { 2 }
  })
}

test "a separate one whose reply is lost keeps its tick, and is saved once" {
  set_time_limit(2m)
  play(() => {
    shop = shop_with_deliveries()
    tab = with_tea_filled_in(shop)
    tab.click("Earlier")
    tab.type(css("[type=time]"), "11:50")
    tab.click("Log it")
    tab.click(separate)
    press_unanswered(tab, "Log it")
    expect tab.is_checked(separate)
    tab.click("Log it")
    expect says(tab, "Logged.") and movements_logged(shop) == 3
  })
}

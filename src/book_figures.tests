// What becomes of the book figures when the official moment moves.
import calls { Edit }
import test_tabs { BrowserTab }
import server/scenarios
import ./item_import
import ./items { Details }
import ./main { play }
import ./shop { Shop, counting, line_of, moving, open_shop, plan_for, supervisor }
import ./shop_clock { ClockTime, Showing, at }
import ./state { Book }
import ./stocktakes { Plan }

with scenarios

// Tea has 43 on the books at 08:00, and none is missing.
fn shop_with_true_books() -> Shop {
  shop = open_shop()
  scenarios.wait(3h)
  _ = shop.sue.send(Server.item_import.paste(1, "Name,Books\nTea,43"))
  _ = shop.ann.send(moving(shop.tea, :sale, 3, "08:10"))
  _ = shop.ann.send(counting(shop.tea, 40, "11:00"))
  shop
}

test "moving the moment doesn't show a loss that never happened" with test_tabs {
  play(() => {
    shop = shop_with_true_books()
    tab = shop.sue.open_tab("/counts/1/setup")
    tab.click("Change the details")
    tab.type("Time", "08:30")
    tab.click("Save")
    tea = line_of(shop.sue, shop.tea)
    expect tea.figure == 43 and tea.difference == 0
    expect shop.sue.send(Server.stocktakes.current_plan(1)).moment == at("08:00")
  })
}

test "a change needs a choice exactly when it has a new day or time, and there's a book figure" {
  set_time_limit(2m)
  play(() => {
    (sue, was) = (supervisor(), plan_for("08:00"))
    _ = sue.send(Server.stocktakes.open(was))
    book: Book? = if each(false, true) { 0 } else { none }
    _ = sue.send(Server.items.add(1, Details { name: "Milk" }))
    _ = sue.send(Server.items.add(1, Details { name: "Tea", book }))

    // Seconds are dropped, and 09:00 in Berlin is a new time though it's the same instant.
    (day, clock) = (each("2027-03-01", "2027-02-28"), each("08:00", "08:00:30", "07:59", "09:00"))
    zone = each("UTC", "Europe/Berlin")
    plan = Plan { name: "Year end", moment: at(clock, day), zone, margin: 9 }
    change = Server.stocktakes.replan(1, Edit.of(was, plan))
    if book is none or (day == "2027-03-01" and clock.starts_with("08:00")) {
      expect sue.send(change) == Plan { ..plan, moment: at(clock.first_bytes(5), day) }
    } else {
      expect sue.send(change) fails e and e.code == "needs_book_choice"
      expect sue.send(Server.stocktakes.current_plan(1)) == was
    }

    expect sue.send(Server.items.list(1)).map(it => it.details.book) == [none, book]
  })
}

test "the other showing of a repeated hour is a new time, but a zone that has only one isn't" {
  play(() => {
    (sue, near) = (supervisor(), plan_for("08:00", "2027-03-21"))
    once = plan_for("02:30", "2027-04-04")
    [first, second] = Showing.all.map(showing => {
      Plan { ..once, zone: "Australia/Sydney", moment: ClockTime { ..once.moment, showing } }
    }) else panic("there are two")

    _ = sue.send(Server.stocktakes.open(near))
    _ = sue.send(Server.stocktakes.replan(1, Edit.of(near, first)))
    _ = sue.send(Server.items.add(1, Details { name: "Tea", book: 43 }))
    expect sue.send(Server.stocktakes.replan(1, Edit.of(first, second))) fails e
      and e.code == "needs_book_choice"
    expect sue.send(Server.stocktakes.replan(1, Edit.of(first, once))) == once
    expect sue.send(Server.stocktakes.replan(1, Edit.of(once, first))) == first
  })
}

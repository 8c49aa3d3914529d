// What becomes of the book figures when the official moment moves.
import calls { Edit }
import test_server
import test_tabs { BrowserTab }
import server/scenarios { TestClient }
import ../share/book_choice { BookChoice }
import ./item_import
import ./items { Details }
import ./main { play }
import ./on_screen { says }
import ./shop { Shop, closing, counting, line_of, moving, open_shop, plan_for, supervisor }
import ./shop_clock { ClockTime, Showing, at }
import ./state { Book }
import ./stocktakes { Plan }

with scenarios

// Tea has 43 on the books at 08:00, and none is missing.
fn shop_with_true_books() -> Shop {
  shop = open_shop()
  scenarios.wait(3h)
  _ = shop.sue.send(Server.item_import.paste(1, "Name,Books\nTea,43"))
  _ = shop.ann.send(moving(shop.tea, :sale, 3, "08:10"))
  _ = shop.ann.send(counting(shop.tea, 40, "11:00"))
  shop
}

const warning = "The book figures were for the old moment"
const clear = "Clear them all"
const keep = "Keep them, as the time was only mistyped"

fn replan_form(sue: TestClient) -> BrowserTab {
  tab = sue.open_tab("/counts/1/setup")
  tab.click("Change the details")
  tab
}

fn books_of(sue: TestClient, id: Int) -> List<Book?> {
  sue.send(Server.items.list(id)).map(it => it.details.book)
}

test "moving the moment doesn't show a loss that never happened" with test_tabs {
  play(() => {
    shop = shop_with_true_books()
    tab = replan_form(shop.sue)
    tab.type("Time", "08:30")
    expect says(tab, warning) and not tab.is_checked(clear) and not tab.is_checked(keep)
    tab.click("Save")
    expect says(tab, "Choose whether to clear the book figures or keep them.")
    tea = line_of(shop.sue, shop.tea)
    expect tea.figure == 43 and tea.difference == 0
    expect shop.sue.send(Server.stocktakes.current_plan(1)).moment == at("08:00")
  })
}

test "the figures are cleared or kept as the supervisor chooses" with test_tabs {
  play(() => {
    (shop, is_kept) = (shop_with_true_books(), each(false, true))
    tab = replan_form(shop.sue)
    tab.type("Time", "08:30")
    tab.click(if is_kept { keep } else { clear })
    tab.click("Save")
    tea = line_of(shop.sue, shop.tea)
    expect tea.figure == 40
    if is_kept {
      expect books_of(shop.sue, 1) == [some(40), some(43)] and tea.difference == -3
    } else {
      expect books_of(shop.sue, 1) == [none, none] and tea.difference is none
    }
  })
}

test "a choice isn't carried over to another move" with test_tabs {
  play(() => {
    tab = replan_form(open_shop().sue)
    tab.type("Time", "08:30")
    tab.click(keep)
    if each(false, true) {
      tab.click(each("Save", "Cancel"))
      tab.click("Change the details")
    } else {
      change = Edit.of(plan_for("08:00"), plan_for("08:15"))
      _ = supervisor("sam").send(Server.stocktakes.replan(1, change, BookChoice.keep))
      test_tabs.wait(2s)
    }

    tab.type("Day", "2027-03-02")
    expect not tab.is_checked(clear) and not tab.is_checked(keep)
  })
}

test "a new name, margin or time zone asks nothing, and keeps the figures" with test_tabs {
  play(() => {
    sue = open_shop().sue
    tab = replan_form(sue)
    tab.type("The shop's time zone", "Europe/Berlin")
    tab.type("Close-call margin, in minutes", "9")
    tab.type("Name", "Year end")
    expect not says(tab, warning)
    tab.click("Save")
    expect sue.send(Server.stocktakes.current_plan(1))
      == Plan { name: "Year end", moment: at("08:00"), zone: "Europe/Berlin", margin: 9 }
    expect books_of(sue, 1) == [some(40), some(10)]
  })
}

test "with no figures nothing is asked, but ones that are pasted behind the form need a choice"
    with test_tabs {
  play(() => {
    (sue, sam) = (supervisor(), supervisor("sam"))
    _ = sue.send(Server.stocktakes.open(plan_for("07:00")))
    _ = sue.send(Server.items.add(1, Details { name: "Tea" }))
    tab = replan_form(sue)
    tab.type("Time", "08:00")
    expect not says(tab, warning)
    tab.click("Save")

    tab.click("Change the details")
    tab.type("Time", "08:30")
    has_heard = each(false, true)
    if not has_heard {
      tab.set_network(:lost_request(test_server.every_time), only: "/_calls/items/list")
    }

    _ = sam.send(Server.item_import.paste(1, "Name,Books\nTea,43"))
    test_tabs.wait(2s)
    expect says(tab, warning) == has_heard
    tab.click("Save")
    expect says(tab, warning) and sam.send(Server.stocktakes.current_plan(1)).moment == at("08:00")

    tab.click(clear)
    tab.click("Save")
    expect sam.send(Server.stocktakes.current_plan(1)).moment == at("08:30")
    expect books_of(sam, 1) == [none]
  })
}

test "an earlier stock count's figures are neither asked about nor cleared" {
  play(() => {
    sue = open_shop().sue
    sue.send(closing(unsettled: 2))
    _ = sue.send(Server.stocktakes.open(plan_for("07:00")))
    _ = sue.send(Server.stocktakes.replan(2, Edit.of(plan_for("07:00"), plan_for("08:00"))))
    _ = sue.send(Server.items.add(2, Details { name: "Tea", book: 43 }))
    change = Edit.of(plan_for("08:00"), plan_for("08:30"))
    _ = sue.send(Server.stocktakes.replan(2, change, BookChoice.clear))
    expect books_of(sue, 2) == [none] and books_of(sue, 1) == [some(40), some(10)]
  })
}

test "nothing is cleared unless a new moment is saved" {
  play(() => {
    (sue, was) = (shop_with_true_books().sue, plan_for("08:00"))
    for refused in [
      Edit.of(was, plan_for("08:30", "2027-04-01")),
      Edit.of(was, Plan { ..plan_for("08:30"), zone: "Asia/Tokyo" }),
      Edit.of(plan_for("07:00"), plan_for("08:30")),
    ] {
      expect sue.send(Server.stocktakes.replan(1, refused, BookChoice.clear)) fails _
    }

    wider = Edit.of(was, Plan { ..was, margin: 9 })
    _ = sue.send(Server.stocktakes.replan(1, wider, BookChoice.clear))
    expect books_of(sue, 1) == [some(40), some(43)]
  })
}

test "a change needs a choice exactly when it has a new day or time, and there's a book figure" {
  set_time_limit(2m)
  play(() => {
    (sue, was) = (supervisor(), plan_for("08:00"))
    _ = sue.send(Server.stocktakes.open(was))
    book: Book? = if each(false, true) { 0 } else { none }
    _ = sue.send(Server.items.add(1, Details { name: "Milk" }))
    _ = sue.send(Server.items.add(1, Details { name: "Tea", book }))

    // Seconds are dropped, and 09:00 in Berlin is a new time though it's the same instant.
    (day, clock) = (each("2027-03-01", "2027-02-28"), each("08:00", "08:00:30", "07:59", "09:00"))
    zone = each("UTC", "Europe/Berlin")
    plan = Plan { name: "Year end", moment: at(clock, day), zone, margin: 9 }
    change = Server.stocktakes.replan(1, Edit.of(was, plan))
    if book is none or (day == "2027-03-01" and clock.starts_with("08:00")) {
      expect sue.send(change) == Plan { ..plan, moment: at(clock.first_bytes(5), day) }
    } else {
      expect sue.send(change) fails e and e.code == "needs_book_choice"
      expect sue.send(Server.stocktakes.current_plan(1)) == was
    }

    expect books_of(sue, 1) == [none, book]
  })
}

test "the other showing of a repeated hour is a new time, but a zone that has only one isn't" {
  play(() => {
    (sue, near) = (supervisor(), plan_for("08:00", "2027-03-21"))
    once = plan_for("02:30", "2027-04-04")
    [first, second] = Showing.all.map(showing => {
      Plan { ..once, zone: "Australia/Sydney", moment: ClockTime { ..once.moment, showing } }
    }) else panic("there are two")

    _ = sue.send(Server.stocktakes.open(near))
    _ = sue.send(Server.stocktakes.replan(1, Edit.of(near, first)))
    _ = sue.send(Server.items.add(1, Details { name: "Tea", book: 43 }))
    expect sue.send(Server.stocktakes.replan(1, Edit.of(first, second))) fails e
      and e.code == "needs_book_choice"
    expect sue.send(Server.stocktakes.replan(1, Edit.of(first, once))) == once
    expect sue.send(Server.stocktakes.replan(1, Edit.of(once, first))) == first
  })
}

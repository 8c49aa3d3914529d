import calls
import test_tabs
import server/scenarios { anonymous }
import server/two_worlds
import ./items { Details, ListedItem }
import ./main { play }
import ./on_screen { says, shown }
import ./decisions
import ./history
import ./item_import
import ./shop { Shop, accepting, counting, line_of, moving, open_shop, strike_at }
import ./till_shop { previewed, saving, till_text }

with scenarios

fn counted_at_830(shop: Shop, name: Str, quantity: Int, book: Int) -> Text {
  item_id = shop.sue.send(Server.items.add(1, Details { name, book }))
  _ = shop.ann.send(counting(item_id, quantity, "08:30"))
  item_id
}

// Bread and eggs are ready, and flour is a close call. Rice and salt are accepted, and so were jam
// and oil until late entries came. Milk and tea haven't been counted.
fn busy_shop() -> Shop {
  shop = open_shop()
  _ = shop.ann.send(moving(counted_at_830(shop, "Bread", 10, 14), :sale, 4, "08:24"))
  _ = shop.ann.send(moving(counted_at_830(shop, "Eggs", 30, 5), :delivery, 24, "08:10"))
  _ = shop.ann.send(moving(counted_at_830(shop, "Flour", 8, 8), :sale, 1, "08:35"))
  (jam, oil) = (counted_at_830(shop, "Jam", 5, 9), counted_at_830(shop, "Oil", 3, 3))
  for item_id in [
    jam,
    oil,
    counted_at_830(shop, "Rice", 2, 9),
    counted_at_830(shop, "Salt", 6, 4),
  ] {
    shop.sue.send(accepting(line_of(shop.sue, item_id)))
  }

  _ = shop.ann.send(moving(jam, :waste, 2, "08:00"))
  _ = shop.ann.send(moving(oil, :sale, 1, "08:30"))
  shop
}

test "the supervisor sees the totals, and the most urgent results first" with test_tabs {
  play(() => {
    tab = busy_shop().sue.open_tab("/results")
    expect shown(tab, ".stats dd") == [
      "2", "of 9 items", "4", "1 sent back", "3", "1 recount", "1 sent back", "2",
      "7 short, 2 over",
    ]
    expect shown(tab, "[role=tab]")
      == ["To decide (4)", "Too close (2)", "To count (3)", "Accepted (2)", "All (9)"]
    expect shown(tab, "td .item-link") == ["Jam", "Flour", "Bread", "Eggs"]
    expect shown(tab, "td:nth-child(2)") == ["5 8:30 AM", "8 8:30 AM", "10 8:30 AM", "30 8:30 AM"]
    expect shown(tab, "td:nth-child(3)") == ["+2 back", "0 back", "+4 back", "−24 back"]
    expect shown(tab, "td:nth-child(4)") == ["7", "8", "14", "6"]
    expect shown(tab, "td:nth-child(5)") == ["9", "8", "14", "5"]
    expect shown(tab, "td:nth-child(6)") == ["−2", "0", "0", "+1"]
    expect shown(tab, "td .badge") == ["Sent back", "Close call", "Ready", "Ready"]
  })
}

test "the totals show a result that a late delivery sent below zero" with test_tabs {
  play(() => {
    shop = open_shop()
    shop.sue.send(accepting(shop.sue.send(counting(shop.milk, 40, "08:30"))))
    _ = shop.ann.send(moving(shop.milk, :delivery, 41, "08:10"))
    expect shown(shop.sue.open_tab("/results"), ".stats .danger") == ["1 sent back"]
  })
}

test "the totals show a result that was sent back, whatever has become of it" with test_tabs {
  play(() => {
    shop = open_shop()
    shop.sue.send(accepting(shop.sue.send(counting(shop.milk, 40, "08:30"))))
    _ = shop.sue.send(
      each(
        moving(shop.milk, :sale, 1, "08:10"),
        moving(shop.milk, :sale, 1, "08:30"),
        counting(shop.milk, 39, "08:40"),
        strike_at(shop, 0),
      )
    )

    expect shown(shop.sue.open_tab("/results"), ".stats .danger") == ["1 sent back"]
  })
}

test "the counts that were too close to a movement are listed, each with its reason"
    with test_tabs {
  play(() => {
    tab = busy_shop().sue.open_tab("/results")
    tab.click("Too close (2)")
    expect shown(tab, "td .item-link") == ["Flour", "Oil"]
    expect shown(tab, ".status-cell small") == [
      "Sale of 1 just 5 min after the count",
      "Was accepted as 3",
      "Sale of 1 in the same minute as the count",
    ]
    expect tab.is_visible("Accept Flour") and not tab.is_visible("Accept Oil")
  })
}

test "a late entry that's close but alters nothing leaves a result accepted, and lists it"
    with test_tabs {
  play(() => {
    shop = open_shop()
    rice = counted_at_830(shop, "Rice", 2, 9)
    shop.sue.send(accepting(line_of(shop.sue, rice)))
    _ = shop.ann.send(moving(rice, :sale, 1, "08:31"))
    tab = shop.sue.open_tab("/results")
    tab.click("Too close (1)")
    expect shown(tab, "td .badge") == ["Accepted"]
  })
}

test "accepting those that are ready leaves close calls and sent-back results" with test_tabs {
  play(() => {
    tab = busy_shop().sue.open_tab("/results")
    tab.click("Accept the 2 that are ready")
    expect says(tab, "Differences from the books: 1.")
    tab.click("Accept them")
    expect shown(tab, "td .item-link") == ["Jam", "Flour"]
  })
}

test "accepting several takes only those that are on the screen" with test_tabs {
  play(() => {
    shop = busy_shop()
    for name in ["Bread rolls", "Bread sticks"] { _ = counted_at_830(shop, name, 1, 1) }
    tab = shop.sue.open_tab("/results")
    tab.type(test_tabs.css("[type=search]"), "bread")
    test_tabs.wait(1s)
    tab.click("Accept Bread sticks")
    test_tabs.wait(1s)
    tab.click("Accept the 2 that are ready")
    tab.click("Accept them")
    tab.reload()
    expect shown(tab, "td .item-link") == ["Jam", "Flour", "Eggs"]
  })
}

test "if one of several results has changed, none of them is accepted" {
  play(() => {
    shop = busy_shop()
    ready = shop.sue.send(Server.results.sheet(1)).lines.filter(it => it.status is :ready)
    _ = shop.ann.send(moving(ready[1].id, :sale, 1, "08:05"))
    expect shop.sue.send(Server.decisions.accept(1, calls.Seen.of(ready))) fails e
      and e.code == "changed_elsewhere"
    expect line_of(shop.sue, ready[0].id).status is :ready
  })
}

test "results that change or arrive behind the question aren't accepted with the rest"
    with test_tabs {
  play(() => {
    shop = busy_shop()
    bread = copy shop.sue.send(Server.results.sheet(1)).lines[0].id
    tab = shop.sue.open_tab("/results")
    tab.click("Accept the 2 that are ready")
    _ = shop.ann.send(moving(bread, :sale, 1, "08:05"))
    test_tabs.wait(10s)
    tab.click("Accept them")
    expect says(tab, "changed since") and line_of(shop.sue, bread).status is :ready

    tab.click("Accept the 2 that are ready")
    _ = shop.ann.send(counting(shop.milk, 40, "08:30"))
    test_tabs.wait(10s)
    tab.click("Accept them")
    expect line_of(shop.sue, bread).status is :accepted
    expect line_of(shop.sue, shop.milk).status is :ready
  })
}

test "aisles are listed in the order of their numbers" {
  play(() => {
    shop = open_shop()
    _ = shop.sue.send(Server.item_import.paste(1, "Name,Area\nOats,Aisle 10\nRice,aisle 2"))
    expect shop.ann.send(Server.results.sheet(1)).lines.map(it => it.name)
      == ["Tea", "Rice", "Oats", "Milk"]
  })
}

test "a stranger can't read or enter anything" {
  play(() => {
    milk = open_shop().milk
    replies = [
      anonymous().post_call(Server.results.open_sheet()),
      anonymous().post_call(Server.history.of_item(1, milk)),
      anonymous().post_call(counting(milk, 1, "08:30")),
      anonymous().post_call(moving(milk, :sale, 1, "08:30")),
    ]
    expect replies.all(reply => reply.status() == 401)
  })
}

test "staff see the results without the books or the buttons" with test_tabs {
  play(() => {
    tab = busy_shop().ann.open_tab("/results")
    expect shown(tab, "thead th") == ["Item", "Counted", "Rolled", "Result", "Status"]
    expect shown(tab, "td button").is_empty() and not tab.is_visible("Set up")
  })
}

test "nothing that staff read or do tells them what the books say" {
  set_time_limit(5m)
  two_worlds.run(play, worlds => {
    shop = open_shop()
    _ = worlds.secretly_either(
      owner: shop.sue,
      outsiders: [shop.ann, anonymous()],
      () => shop.sue.post_call(Server.items.add(1, Details { name: "Oats", book: 12 })),
      () => shop.sue.post_call(Server.items.add(1, Details { name: "Oats", book: 77 })),
    )

    // Whether an item has a book figure at all is a secret too.
    _ = worlds.secretly_either(
      owner: shop.sue,
      outsiders: [shop.ann, anonymous()],
      () => shop.sue.post_call(Server.item_import.paste(1, "Name,Books\nRye,")),
      () => shop.sue.post_call(Server.item_import.paste(1, "Name,Books\nRye,5")),
    )

    oats = copy shop.ann.send(Server.results.sheet(1)).lines[0].id
    _ = shop.ann.send(counting(oats, 11, "08:30"))
    _ = shop.ann.send(moving(oats, :sale, 1, "08:10"))
    shop.sue.send(accepting(line_of(shop.sue, oats)))
    guess = ListedItem { id: oats, details: Details { name: "Oats", book: 12 } }
    sold = till_text(["R1,08:20,M1,1"])
    seen = previewed(shop, sold)
    for outsider in [copy shop.ann, anonymous()] {
      _ = outsider.post_call(Server.item_import.paste(1, "Name,Books\nOats,12"))
      _ = outsider.post_call(Server.item_import.copy_previous(1))
      _ = outsider.post_call(Server.items.remove(1, calls.Seen.of(guess)))
      _ = outsider.post_call(saving(sold, seen))
    }
  })
}

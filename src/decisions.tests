import tasks
import test_tabs { becomes_true, wait }
import server/scenarios { kill, start }
import ./main { play }
import ./on_screen { milk_screen, says, shown }
import ./shop { Shop, accepting, counting, line_of, moving, open_shop }

with scenarios

fn with_milk_counted() -> Shop {
  shop = open_shop()
  _ = shop.ann.send(counting(shop.milk, 40, "08:30"))
  shop
}

test "a late entry sends an accepted result back, and the history says so" with test_tabs {
  play(() => {
    shop = with_milk_counted()
    tab = shop.sue.open_tab(milk_screen(shop))
    tab.click("Accept Milk")
    expect shop.ann.send(moving(shop.milk, :sale, 5, "08:45")).status is :accepted
    expect shop.ann.send(moving(shop.milk, :sale, 3, "08:10")).status is :sent_back
    expect becomes_true(5s, () => says(tab, "This was accepted as 40"))
    wait(1s)

    // The result changed while it was on the screen, so the first press only points that out.
    tab.click("Accept Milk")
    expect says(tab, "changed since") and line_of(shop.sue, shop.milk).status is :sent_back
    tab.click("Accept Milk")
    expect shown(tab, ".events li span") == [
      "Accepted as 43",
      "Sent back, as the result was no longer 40",
      "Sale of 3 at 8:10 AM",
      "Sale of 5 at 8:45 AM",
      "Accepted as 40",
      "Counted 40 at 8:30 AM",
    ]
  })
}

test "a result that's accepted before a restart is still sent back after it" {
  play(() => {
    shop = with_milk_counted()
    shop.sue.send(accepting(line_of(shop.sue, shop.milk)))
    kill()
    start([])
    expect line_of(shop.sue, shop.milk).status is :accepted
    expect shop.ann.send(moving(shop.milk, :sale, 3, "08:10")).was_accepted_as == 40
  })
}

test "an Accept that a late entry overtakes is refused" with test_tabs {
  play(() => {
    shop = with_milk_counted()
    tab = shop.sue.open_tab(milk_screen(shop))
    tab.set_network(:late_request(2s))
    tab.click("Accept Milk")
    _ = shop.ann.send(moving(shop.milk, :sale, 3, "08:10"))
    expect becomes_true(10s, () => says(tab, "changed since"))
    expect line_of(shop.sue, shop.milk).status is :ready
  })
}

test "sales that race an Accept are all applied, and leave nothing stale accepted" {
  play(() => {
    shop = with_milk_counted()
    accept_40 = accepting(line_of(shop.sue, shop.milk))
    replies = simulate(only: [], () => tasks.map_index(4, i => {
      if i == 0 { return shop.sue.post_call(accept_40) }
      shop.ann.post_call(moving(shop.milk, :sale, i, "08:10"))
    }))

    milk = line_of(shop.sue, shop.milk)
    expect milk.figure == 46
    expect milk.status == if replies[0].status() == 200 { :sent_back } else { :ready }
  })
}

test "a line that's made up, or sent twice in one call, accepts nothing" {
  play(() => {
    shop = with_milk_counted()
    milk = line_of(shop.sue, shop.milk)
    expect shop.sue.send(accepting(Line { ..milk, figure: 41 })) fails e
      and e.code == "changed_elsewhere"
    expect shop.sue.send(Server.decisions.accept(1, Seen.of(List.filled(2, milk)))) fails e
      and e.message.contains("already been accepted")
    expect line_of(shop.sue, shop.milk) == milk
  })
}

test "a close call is only accepted after a warning" with test_tabs {
  play(() => {
    shop = with_milk_counted()
    _ = shop.ann.send(moving(shop.milk, :delivery, 6, "08:25"))
    tab = shop.sue.open_tab(milk_screen(shop))
    tab.click("Accept Milk")
    expect shown(tab, "dialog")[0].contains("Delivery of 6 just 5 min before the count.")
    expect line_of(shop.sue, shop.milk).status is :close_call
    tab.click("Accept anyway")
    expect line_of(shop.sue, shop.milk).status is :accepted
  })
}

test "a result that changes behind the warning isn't accepted" with test_tabs {
  play(() => {
    shop = with_milk_counted()
    _ = shop.ann.send(moving(shop.milk, :delivery, 6, "08:25"))
    tab = shop.sue.open_tab(milk_screen(shop))
    tab.click("Accept Milk")
    _ = shop.ann.send(moving(shop.milk, :sale, 3, "08:10"))
    wait(10s)
    tab.click("Accept anyway")
    expect says(tab, "changed since") and line_of(shop.sue, shop.milk).status is :close_call
  })
}

test "a request for a recount reaches the shop floor with its note" with test_tabs {
  play(() => {
    shop = with_milk_counted()
    (floor, tab) = (shop.ann.open_tab("/"), shop.sue.open_tab(milk_screen(shop)))
    tab.click("Ask for a recount of Milk")
    tab.type("Note for staff", "Check the stockroom")
    tab.click("Ask for the recount")
    expect becomes_true(5s, () => says(floor, "The supervisor says: Check the stockroom"))
    expect shop.ann.send(counting(shop.milk, 40, "08:30")) fails e
      and e.message.contains("count it again now")
    expect shop.ann.send(counting(shop.milk, 52, "09:00")).figure == 52
  })
}

test "the server refuses each decision that the page doesn't offer" with test_tabs {
  play(() => {
    shop = with_milk_counted()
    milk = line_of(shop.ann, shop.milk)
    expect not shop.ann.open_tab(milk_screen(shop)).is_visible("Accept Milk")
    for call in [accepting(milk), Server.decisions.ask_for_recount(1, Seen.of(milk), "")] {
      expect shop.ann.send(call) fails e and e.kind is :forbidden
    }

    _ = shop.ann.send(moving(shop.milk, :delivery, 41, "08:10"))
    expect shop.sue.send(accepting(line_of(shop.sue, shop.milk))) fails e
      and e.message.contains("below zero")
    _ = shop.ann.send(moving(shop.milk, :sale, 1, "08:30"))
    for line in [line_of(shop.sue, shop.milk), line_of(shop.sue, shop.tea)] {
      expect shop.sue.send(accepting(line)) fails e and e.message.contains("counted first")
      expect shop.sue.send(Server.decisions.ask_for_recount(1, Seen.of(line), "")) fails e
        and e.message.contains("already waiting")
    }
  })
}

test "a request for a recount from an old screen doesn't throw away a newer count" {
  play(() => {
    shop = with_milk_counted()
    request = Server.decisions.ask_for_recount(1, Seen.of(line_of(shop.sue, shop.milk)), "")
    _ = shop.ann.send(counting(shop.milk, 40, "08:50"))
    expect shop.sue.send(request) fails e and e.code == "changed_elsewhere"
  })
}

test "a supervisor's own changes never stop their next decision" with test_tabs {
  play(() => {
    tab = with_milk_counted().sue.open_tab("/results")
    tab.click("All (2)")
    tab.click("Accept Milk")
    wait(1s)
    tab.click("Ask for a recount of Milk")
    tab.click("Ask for the recount")
    expect shown(tab, "td .badge") == ["Recount asked for", "Not counted"]
    tab.click("Close the count")
    tab.click("Close it")
    expect tab.is_visible("Reopen")
  })
}

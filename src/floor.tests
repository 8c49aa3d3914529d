// Scenes on the shop floor.
import test_server
import test_tabs { BrowserTab, css, wait }
import server/scenarios
import ./account { joined }
import ./items { Details }
import ./main { play }
import ./on_screen { EntryForm, filled_in, says, shown }
import ./shop { Shop, counting, line_of, milk_history, moving, open_shop, plan_for, supervisor }
import ./stocktakes { Plan }

with scenarios, test_tabs

test "staff are told when there's nothing to count" {
  play(() => {
    expect joined("ann").open_tab("/").is_visible("No stock count is open")
  })
}

test "a count that was noted earlier is rolled back from the time that's given" {
  play(() => {
    shop = open_shop()
    _ = shop.sue.send(moving(shop.milk, :sale, 3, "08:10"))
    _ = shop.sue.send(moving(shop.milk, :sale, 5, "08:45"))
    tab = shop.ann.open_tab("/")
    expect shown(tab, ".shelves h2") == ["Aisle 1", "Chiller"]
    tab.click("Count Milk")
    tab.type("How many are there?", "37")
    tab.click("Earlier")
    tab.type("Time", "08:30")
    tab.click("Save the count")
    expect says(tab, "Count saved. Milk: 40 at the official moment.")
      and says(tab, "1 of 2 counted")
    expect shown(tab, ".shelves strong") == ["Tea"]
    tab.click("Counted (1)")
    expect shown(tab, ".shelves small") == ["ann counted 37 at 8:30 AM"]
  })
}

test "a scanned code opens its item, and a mistake is explained" {
  play(() => {
    tab = open_shop().ann.open_tab("/")
    tab.type("Find an item", "m1")
    tab.press_in("Find an item", "enter")
    tab.type("How many are there?", "5012345678900")
    tab.click("Save the count")
    expect tab.is_visible("Enter a whole number from 0 to 999,999.")
    tab.type("How many are there?", "0")
    tab.click("Earlier")
    tab.type("Time", "20:30")
    tab.click("Save the count")
    expect tab.is_visible("That time hasn't come yet. Check the day and the time.")
    tab.click("Just now")
    tab.click("Save the count")
    expect says(tab, "Milk: 0 at the official moment.") and tab.value("Find an item") == ""
  })
}

test "a sale in the minute of someone else's count puts the item at the top, to count again" {
  play(() => {
    shop = open_shop()
    _ = shop.sue.send(counting(shop.milk, 40, "09:00"))
    tab = shop.ann.open_tab("/")
    tab.click("Counted (1)")
    tab.click("Log a movement of Milk")
    tab.type("How many?", "2")
    tab.click("Log it")
    expect says(tab, "Milk moved in the minute it was counted, so it needs a recount.")
    tab.click("To count (2)")
    expect shown(tab, ".shelves h2") == ["Count these again", "Aisle 1"]
    expect says(tab, "It moved at 9:00 AM, the minute it was counted.")
  })
}

test "a sale is logged once, whatever the network does" {
  play(() => {
    shop = open_shop("12:00")
    tab = shop.ann.open_tab("/")
    tab.click("Log a movement of Milk")
    tab.type("How many?", "2")
    tab.set_network(each(:lost_request(1), :lost_reply(1), :repeat(5s)))
    tab.click("Log it")
    wait(45s)
    expect not tab.is_visible("Log it")
    expect shop.ann.send(counting(shop.milk, 40, "08:00")).figure == 38
  })
}

test "a count that had to wait for the network isn't timed after a sale that followed it" {
  set_time_limit(2m)
  play(() => {
    shop = open_shop("12:00")
    tab = shop.ann.open_tab("/")
    tab.click("Count Milk")
    tab.type("How many are there?", "40")
    tab.set_network(:offline)
    tab.click("Save the count")
    wait(3m)
    _ = shop.sue.send(moving(shop.milk, :sale, 3, "09:02"))
    tab.set_network(:ok)
    tab.click("Save the count")
    expect line_of(shop.sue, shop.milk).figure is none
    expect says(tab, "You first tried to save this at 9:00 AM.")
    tab.type("Time", "09:00")
    tab.click("Save the count")
    expect line_of(shop.sue, shop.milk).figure == 37
  })
}

test "no form takes “just now” for an entry that first failed a minute or more ago" {
  set_time_limit(5m)
  play(() => {
    shop = open_shop()
    (tab, save) = filled_in(each(:count_dialog, :movement_dialog, :in_and_out), shop)
    delay = each(40s, 70s)
    if each(true, false) {
      tab.set_network(:offline)
      tab.click(save)
      wait(delay)
      tab.set_network(:ok)
    } else {
      scenarios.kill()
      tab.click(save)
      wait(delay)
      scenarios.start([])
      wait(10s)
    }

    tab.click(save)
    if delay >= 1m {
      expect entered_minutes(shop) == []
      wait(1s)
      tab.click(save)  // Pressing again without reading doesn't get past the question.
      expect entered_minutes(shop) == []
      tab.type(css("[type=time]"), "09:00")
      tab.click(save)
    }

    expect entered_minutes(shop) == [60]
  })
}

test "a sale whose reply never came isn't logged again when it's given its time" {
  set_time_limit(2m)
  play(() => {
    shop = open_shop()
    (tab, save) = filled_in(:movement_dialog, shop)
    tab.set_network(:lost_reply(test_server.every_time))
    tab.click(save)
    wait(70s)
    tab.set_network(:ok)
    tab.click(save)
    tab.type("Time", "09:00")
    for _ in 0..2 {
      wait(1s)
      tab.click(save)
    }

    expect entered_minutes(shop) == [60]
  })
}

test "once a failed entry has been saved, the next can be “just now” again" {
  set_time_limit(2m)
  play(() => {
    shop = open_shop()
    _ = shop.sue.send(moving(shop.milk, :sale, 2, "09:00"))
    (tab, save) = filled_in(:in_and_out, shop)
    tab.click(save)
    tab.click("It's a separate one, so log it too")
    tab.click(save)
    wait(70s)
    tab.click(EntryForm.in_and_out.fill_in(tab, quantity: 2))
    expect entered_minutes(shop) == [60, 60, 61]
  })
}

test "someone who is asked for the time can count again, and say “just now”" {
  set_time_limit(2m)
  play(() => {
    shop = open_shop()
    (tab, save) = filled_in(:count_dialog, shop)
    tab.set_network(:offline)
    tab.click(save)
    wait(70s)
    tab.set_network(:ok)
    tab.click(save)
    tab.click("Just now")
    tab.click(save)
    expect entered_minutes(shop) == [61]
  })
}

test "a count that has waited is asked for its time, even if its quantity is now mistyped" {
  set_time_limit(2m)
  play(() => {
    (tab, save) = filled_in(:count_dialog, open_shop())
    tab.set_network(:offline)
    tab.click(save)
    wait(70s)
    tab.set_network(:ok)
    tab.type("How many are there?", "two")
    tab.click(save)
    expect says(tab, "You first tried to save this at 9:00 AM.")
  })
}

// When each entry for milk is timed, in minutes after the official moment.
fn entered_minutes(shop: Shop) -> List<Int> {
  working = milk_history(shop)
  working.events.map(event => match event.fact {
    :counted(count) => count.minute - working.heading.moment
    :moved(movement) => movement.minute - working.heading.moment
    else => panic("not an entry")
  })
}

test "on the night when the clocks go back, the form asks which 2:30 is meant" {
  set_time_limit(2m)
  play(() => {
    // Sydney's clocks go back from 3:00 to 2:00 on April 4.
    scenarios.kill()
    scenarios.wait(24h * 34)
    scenarios.start([])
    sue = supervisor()
    _ = sue.send(Server.stocktakes.open(Plan {
      ..plan_for("01:00", "2027-04-04"),
      zone: "Australia/Sydney",
    }))

    milk = sue.send(Server.items.add(1, Details { name: "Milk" }))
    tab = sue.open_tab("/counts/1/items/{milk}")
    tab.click("Enter a count")
    tab.type("How many are there?", "5")
    tab.click("Earlier")
    tab.type("Time", "02:30")
    tab.click("Save the count")
    expect says(tab, "Say which you mean.")
    tab.type("The clocks go back that day", "second")
    tab.click("Save the count")
    expect tab.is_visible("Rolled back 2 h 30 min")
  })
}

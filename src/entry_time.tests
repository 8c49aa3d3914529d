// Scenes about the time that a form gives its entry, as when “just now” has had to wait.
import test_tabs { css, wait }
import server/scenarios
import ./items { Details }
import ./main { play }
import ./on_screen { EntryForm, filled_in, says }
import ./shop { entered_minutes, line_of, moving, open_shop, plan_for, supervisor }
import ./stocktakes { Plan }

with scenarios, test_tabs

test "a count that had to wait for the network isn't timed after a sale that followed it" {
  set_time_limit(2m)
  play(() => {
    shop = open_shop("12:00")
    tab = shop.ann.open_tab("/")
    tab.click("Count Milk")
    tab.type("How many are there?", "40")
    tab.set_network(:offline)
    tab.click("Save the count")
    wait(3m)
    _ = shop.sue.send(moving(shop.milk, :sale, 3, "09:02"))
    tab.set_network(:ok)
    tab.click("Save the count")
    expect line_of(shop.sue, shop.milk).figure is none
    expect says(tab, "You first tried to save this at 9:00 AM.")
    tab.type("Time", "09:00")
    tab.click("Save the count")
    expect line_of(shop.sue, shop.milk).figure == 37
  })
}

test "no form takes “just now” for an entry that first failed a minute or more ago" {
  set_time_limit(5m)
  play(() => {
    shop = open_shop()
    (tab, save) = filled_in(each(:count_dialog, :movement_dialog, :in_and_out), shop)
    delay = each(40s, 70s)
    if each(true, false) {
      tab.set_network(:offline)
      tab.click(save)
      wait(delay)
      tab.set_network(:ok)
    } else {
      scenarios.kill()
      tab.click(save)
      wait(delay)
      scenarios.start([])
      wait(10s)
    }

    tab.click(save)
    if delay >= 1m {
      expect entered_minutes(shop) == []
      wait(1s)
      tab.click(save)  // Pressing again without reading doesn't get past the question.
      expect entered_minutes(shop) == []
      tab.type(css("[type=time]"), "09:00")
      tab.click(save)
    }

    expect entered_minutes(shop) == [60]
  })
}

test "once a failed entry has been saved, the next can be “just now” again" {
  set_time_limit(2m)
  play(() => {
    shop = open_shop()
    _ = shop.sue.send(moving(shop.milk, :sale, 2, "09:00"))
    (tab, save) = filled_in(:in_and_out, shop)
    tab.click(save)
    tab.click("It's a separate one, so log it too")
    tab.click(save)
    wait(70s)
    tab.click(EntryForm.in_and_out.fill_in(tab, quantity: 2))
    expect entered_minutes(shop) == [60, 60, 61]
  })
}

test "someone who is asked for the time can count again, and say “just now”" {
  set_time_limit(2m)
  play(() => {
    shop = open_shop()
    (tab, save) = filled_in(:count_dialog, shop)
    tab.set_network(:offline)
    tab.click(save)
    wait(70s)
    tab.set_network(:ok)
    tab.click(save)
    tab.click("Just now")
    tab.click(save)
    expect entered_minutes(shop) == [61]
  })
}

test "a count that has waited is asked for its time, even if its quantity is now mistyped" {
  set_time_limit(2m)
  play(() => {
    (tab, save) = filled_in(:count_dialog, open_shop())
    tab.set_network(:offline)
    tab.click(save)
    wait(70s)
    tab.set_network(:ok)
    tab.type("How many are there?", "two")
    tab.click(save)
    expect says(tab, "You first tried to save this at 9:00 AM.")
  })
}

test "on the night when the clocks go back, the form asks which 2:30 is meant" {
  set_time_limit(2m)
  play(() => {
    // Sydney's clocks go back from 3:00 to 2:00 on April 4.
    scenarios.kill()
    scenarios.wait(24h * 34)
    scenarios.start([])
    sue = supervisor()
    _ = sue.send(Server.stocktakes.open(Plan {
      ..plan_for("01:00", "2027-04-04"),
      zone: "Australia/Sydney",
    }))

    milk = sue.send(Server.items.add(1, Details { name: "Milk" }))
    tab = sue.open_tab("/counts/1/items/{milk}")
    tab.click("Enter a count")
    tab.type("How many are there?", "5")
    tab.click("Earlier")
    tab.type("Time", "02:30")
    tab.click("Save the count")
    expect says(tab, "Say which you mean.")
    tab.type("The clocks go back that day", "second")
    tab.click("Save the count")
    expect tab.is_visible("Rolled back 2 h 30 min")
  })
}

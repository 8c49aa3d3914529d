import tasks
import test_tabs
import server/scenarios
import ./account { joined, sign_in_by_form }
import ./items { Details }
import ./main { play }
import ./on_screen { milk_screen, says, shown }
import ./shop {
  accepting, closing, counting, line_of, moving, open_shop, plan_for, strike_at, supervisor,
}
import ./shop_clock { at }
import ./entries
import ./decisions

with scenarios

test "a supervisor opens a count, and a phone in another zone shows the shop's time"
    with test_tabs {
  play(() => {
    tab = supervisor().open_tab("/counts")
    tab.type("Name", "Spring count")
    tab.type("Time", "18:00")
    tab.type("The shop's time zone", "Europe/Berlin")
    tab.click("Open the count")
    expect tab.address() == "/counts/1/setup"

    phone = test_tabs.open_blank_tab("phone")
    phone.set_time_zone("Asia/Tokyo")
    phone.visit("/counts")
    _ = joined("ann")
    sign_in_by_form(phone, "ann", "a-password")
    expect shown(phone, ".list small") == ["Stock as at 6:00 PM on Mar 1, 2027"]
  })
}

test "staff aren't offered the form, and can't open a count without it" with test_tabs {
  play(() => {
    ann = joined("ann")
    expect says(ann.open_tab("/counts"), "There hasn't been a stock count yet.")
    expect ann.send(Server.stocktakes.open(plan_for("08:00"))) fails e and e.kind is :forbidden
  })
}

test "a mistyped year or an unknown zone is refused" {
  play(() => {
    sue = supervisor()
    expect sue.send(Server.stocktakes.open(plan_for("08:00", "2026-03-01"))) fails e
      and e.message == "That moment is over 21 days away. Check the date."
    expect sue.send(Server.stocktakes.open(Plan { ..plan_for("08:00"), zone: "Mars" })) fails e
      and e.message == "Choose one of the time zones in the list."
  })
}

test "of two supervisors who open a count at once, one is told about the other's" {
  play(() => {
    both = [supervisor("sue"), supervisor("sam")]
    replies = tasks.map_index(2, i => both[i].post_call(Server.stocktakes.open(plan_for("08:00"))))
    expect replies.count(reply => reply.status() == 200) == 1
    expect replies.count(reply => reply.contains("is still open")) == 1
  })
}

test "moving the moment sends back just the results that it alters" with test_tabs {
  play(() => {
    shop = open_shop()
    _ = shop.ann.send(moving(shop.milk, :sale, 3, "08:45"))
    for item_id in [shop.milk, shop.tea] {
      _ = shop.ann.send(counting(item_id, 40, "08:30"))
      shop.sue.send(accepting(line_of(shop.sue, item_id)))
    }

    tab = shop.sue.open_tab("/counts/1/setup")
    tab.click("Change the details")
    tab.type("Time", "08:50")
    tab.click("Clear them all")
    tab.click("Save")
    milk = line_of(shop.sue, shop.milk)
    expect milk.status is :sent_back and milk.figure == 37
    expect line_of(shop.sue, shop.tea).status is :accepted
  })
}

test "the margin's box is level with the zone's, or under it on a narrow screen" with test_tabs {
  play(() => {
    tab = open_shop().sue.open_tab("/counts/1/setup")
    tab.click("Change the details")
    for width in [1280, 430, 390, 320] {
      tab.resize(width, 900)
      zone_box = tab.bounding_box(test_tabs.css("#zone"))
      margin_box = tab.bounding_box(test_tabs.css("[inputmode=numeric]"))
      expect margin_box.y == zone_box.y or (width < 1280 and margin_box.x == zone_box.x)
      expect not tab.overflows_horizontally(test_tabs.css("dialog"))
    }
  })
}

test "correcting the time zone doesn't drop a sale that was noted in between" {
  play(() => {
    (shop, plan) = (open_shop(), plan_for("08:00"))
    _ = shop.ann.send(counting(shop.milk, 40, "08:30"))
    _ = shop.ann.send(moving(shop.milk, :sale, 3, "08:10"))
    change = Edit.of(plan, Plan { ..plan, zone: "America/New_York" })
    _ = shop.sue.post_call(Server.stocktakes.replan(1, change))
    expect line_of(shop.sue, shop.milk).figure == 43
  })
}

test "a new time zone is refused exactly when it would change a time that someone typed" {
  play(() => {
    (shop, plan) = (open_shop(), plan_for("08:00"))
    typed: ClockTime? = if each(true, false) { at("08:30") } else { none }
    _ = shop.ann.send(
      each(
        Server.entries.count(1, shop.tea, 5, typed),
        Server.entries.log(1, shop.tea, :sale, 5, typed),
      )
    )

    is_struck = each(false, true)
    if is_struck { _ = shop.ann.send(Server.entries.strike(1, shop.tea, 0)) }

    // London is on UTC until the end of March.
    zone = each("America/New_York", "Asia/Kolkata", "Europe/London")
    change = Server.stocktakes.replan(1, Edit.of(plan, Plan { ..plan, zone }))
    if typed is none or is_struck or zone == "Europe/London" {
      expect shop.sue.send(change).zone == zone
    } else {
      expect shop.sue.send(change) fails e and e.kind is :invalid and e.message.contains("“Tea”")
    }
  })
}

test "the moment moves by at most 21 days at a time" {
  play(() => {
    (sue, plan) = (open_shop().sue, plan_for("08:00"))
    expect sue.send(
      Server.stocktakes.replan(1, Edit.of(plan, plan_for("08:01", "2027-03-22")))
    ) fails e and e.message.contains("over 21 days")
    furthest = Edit.of(plan, plan_for("08:00", "2027-03-22"))
    _ = sue.send(Server.stocktakes.replan(1, furthest, BookChoice.keep))
  })
}

test "a closed count refuses every change until it's reopened" with test_tabs {
  play(() => {
    shop = open_shop()
    _ = shop.ann.send(counting(shop.milk, 40, "08:30"))
    tab = shop.sue.open_tab("/results")
    tab.click("Close the count")
    expect says(tab, "2 items will be left with no accepted result.")
    tab.click("Close it")
    expect tab.address() == "/counts/1" and shown(tab, "td button").is_empty()

    (milk, plan) = (line_of(shop.sue, shop.milk), plan_for("08:00"))
    tea = copy shop.sue.send(Server.items.list(1))[1]
    replies = [
      shop.sue.post_call(counting(shop.milk, 1, "08:40")),
      shop.sue.post_call(moving(shop.milk, :sale, 1, "08:10")),
      shop.sue.post_call(strike_at(shop, 0)),
      shop.sue.post_call(accepting(milk)),
      shop.sue.post_call(Server.decisions.ask_for_recount(1, Seen.of(milk), "")),
      shop.sue.post_call(Server.items.add(1, Details { name: "Oats" })),
      shop.sue.post_call(Server.items.update(1, tea.id, Edit.of(tea.details, tea.details))),
      shop.sue.post_call(Server.items.remove(1, Seen.of(tea))),
      shop.sue.post_call(Server.stocktakes.replan(1, Edit.of(plan, plan))),
    ]
    for reply in replies {
      expect reply.contains("has been closed. A supervisor can reopen it.")
    }

    expect shown(shop.sue.open_tab(milk_screen(shop)), "main button").is_empty()

    tab.click("Reopen")
    expect shop.ann.send(moving(shop.milk, :sale, 1, "08:10")).figure == 41
  })
}

test "a count isn't closed before its moment, or over a result that was just sent back" {
  play(() => {
    shop = open_shop("10:00")
    _ = shop.ann.send(counting(shop.milk, 40, "08:30"))
    shop.sue.send(accepting(line_of(shop.sue, shop.milk)))
    close = closing(unsettled: 1, accepted: [shop.milk])
    expect shop.sue.send(close) fails e and e.message.contains("hasn't come yet")
    scenarios.wait(1h)
    _ = shop.ann.send(moving(shop.milk, :sale, 1, "09:59"))
    expect shop.sue.send(close) fails e and e.code == "changed_elsewhere"
    shop.sue.send(closing(unsettled: 2))
  })
}

test "a result that's sent back stops a closing, even if another is accepted meanwhile"
    with test_tabs {
  play(() => {
    (shop, sam) = (open_shop(), supervisor("sam"))
    for item_id in [shop.milk, shop.tea] { _ = shop.ann.send(counting(item_id, 40, "08:30")) }
    shop.sue.send(accepting(line_of(shop.sue, shop.milk)))
    tab = shop.sue.open_tab("/results")
    tab.click("Close the count")
    sam.send(accepting(line_of(sam, shop.tea)))
    _ = shop.ann.send(moving(shop.milk, :sale, 3, "08:10"))
    test_tabs.wait(2s)
    tab.click("Close it")
    expect sam.send(Server.stocktakes.one(1)).is_open and says(tab, "changed since")

    tab.click("Close the count")
    tab.click("Close it")
    expect tab.is_visible("Reopen")
  })
}

test "a count whose results are all accepted closes at the first try" with test_tabs {
  play(() => {
    shop = open_shop()
    for item_id in [shop.milk, shop.tea] {
      shop.sue.send(accepting(shop.sue.send(counting(item_id, 40, "08:30"))))
    }

    tab = shop.sue.open_tab("/results")
    tab.click("Close the count")
    expect says(tab, "Every result has been accepted.")
    tab.click("Close it")
    expect tab.is_visible("Reopen")
  })
}

test "an old count can't be reopened, or its items used, while another is open" {
  play(() => {
    shop = open_shop()
    shop.sue.send(closing(unsettled: 2))
    expect shop.sue.send(Server.stocktakes.open(plan_for("09:00"))) == 2
    expect shop.sue.send(Server.stocktakes.reopen(1)) fails e
      and e.message.contains("is still open")
    expect shop.ann.send(Server.entries.count(2, shop.milk, 1, none)) fails e
      and e.kind is :not_found
  })
}

test "a wider margin makes more counts close calls" {
  play(() => {
    (shop, plan) = (open_shop(), plan_for("08:00"))
    _ = shop.ann.send(counting(shop.milk, 40, "08:30"))
    expect shop.ann.send(moving(shop.milk, :sale, 3, "08:45")).status is :ready
    _ = shop.sue.send(Server.stocktakes.replan(1, Edit.of(plan, Plan { ..plan, margin: 15 })))
    expect line_of(shop.sue, shop.milk).status is :close_call
  })
}

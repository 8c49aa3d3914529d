// Scenes in which the server saves something, and the page never hears so.
import calls { Edit }
import test_tabs { BrowserTab, css, wait }
import server/scenarios
import ./account { signed_in }
import ./items { Details, ListedItem }
import ./main { play }
import ./on_screen { EntryForm, filled_in, milk_screen, press_unanswered, says }
import ./pastes
import ./people { Person }
import ./shop {
  Shop, closing, counting, entered_minutes, milk_history, milk_in, moving, open_shop, plan_for,
  restore_at, shop_at_noon, shop_with_struck, strike_at, supervisor,
}
import ./stocktakes { Plan }
import ./till_shop { till_text }

with scenarios, test_tabs

// ## Entries

test "a sale is logged once, whatever the network does" {
  play(() => {
    shop = open_shop("12:00")
    tab = shop.ann.open_tab("/")
    tab.click("Log a movement of Milk")
    tab.type("How many?", "2")
    tab.set_network(each(:lost_request(1), :lost_reply(1), :repeat(5s)))
    tab.click("Log it")
    wait(45s)
    expect not tab.is_visible("Log it")
    expect shop.ann.send(counting(shop.milk, 40, "08:00")).figure == 38
  })
}

test "a sale whose reply never came isn't logged again when it's given its time" {
  set_time_limit(2m)
  play(() => {
    shop = open_shop()
    (tab, save) = filled_in(:movement_dialog, shop)
    press_unanswered(tab, save)
    tab.click(save)
    tab.type("Time", "09:00")
    for _ in 0..2 {
      wait(1s)
      tab.click(save)
    }

    expect entered_minutes(shop) == [60]
  })
}

test "a sale from a fresh form is saved, and one that's sent again from the failed form isn't" {
  set_time_limit(2m)
  play(() => {
    shop = shop_at_noon(moment: "18:00")
    tab = shop.ann.open_tab(milk_screen(shop))
    press_unanswered(tab, EntryForm.movement_dialog.fill_in(tab, quantity: 1))
    expect milk_in(shop).figure == 39
    if each(true, false) {
      tab.click("Cancel")
      wait(20m)
      tab.click(EntryForm.movement_dialog.fill_in(tab, quantity: 1))
      expect milk_history(shop).movements.size == 2 and says(tab, "Logged. Milk: 38")
    } else {
      tab.click("Log it")
      tab.type("Time", "12:00")
      for _ in 0..3 {
        wait(1s)
        tab.click("Log it")
      }

      expect milk_history(shop).movements.size == 1 and milk_in(shop).figure == 39
    }
  })
}

test "once “In and out” has saved something else, the same sale is a new one" {
  set_time_limit(2m)
  play(() => {
    shop = shop_at_noon(moment: "18:00")
    tab = shop.ann.open_tab("/movements")
    press_unanswered(tab, EntryForm.in_and_out.fill_in(tab, quantity: 1))
    tab.type("How many?", "5")
    tab.click("Just now")
    tab.click("Log it")
    expect says(tab, "Your earlier try was saved") and milk_in(shop).figure == 39
    wait(1s)
    tab.click("Log it")
    wait(1s)
    tab.click(EntryForm.in_and_out.fill_in(tab, quantity: 1))
    expect says(tab, "Logged. Milk: 33") and milk_in(shop).figure == 33
  })
}

// ## A supervisor's work

test "a second restoring isn't called done until it's made" {
  set_time_limit(2m)
  play(() => {
    shop = shop_with_struck(:sale, 2, "09:00")
    tab = shop.sue.open_tab(each(milk_screen(shop), "/movements"))
    restore = css("button[aria-label^=Restore]")
    tab.click(restore)
    press_unanswered(tab, "Restore it")
    expect shop.ann.send(strike_at(shop, 1)).figure == 40
    wait(10s)
    tab.click(restore)
    tab.click("Restore it")
    expect not says(tab, "Restored. Milk") and says(tab, "press again")
    expect milk_in(shop).figure == 40
    wait(1s)
    tab.click(restore)
    tab.click("Restore it")
    expect says(tab, "Restored. Milk: 42") and milk_in(shop).figure == 42
  })
}

test "a result that's sent back after an unanswered Accept can be accepted again" {
  set_time_limit(2m)
  play(() => {
    shop = shop_at_noon()
    tab = shop.sue.open_tab("/results")
    press_unanswered(tab, "Accept Milk")
    expect milk_in(shop).status is :accepted and milk_in(shop).figure == 40
    expect shop.ann.send(moving(shop.milk, :sale, 2, "09:00")).status is :sent_back
    wait(10s)
    tab.click("Accept Milk")
    expect milk_in(shop).status is :accepted and milk_in(shop).figure == 42
  })
}

fn fill_in_plan(tab: BrowserTab) {
  tab.type("Name", "Spring count")
  tab.type("Time", "18:00")
}

test "a stock count with the same details as an unanswered one is opened, once that's closed" {
  set_time_limit(2m)
  play(() => {
    sue = supervisor()
    tab = sue.open_tab("/counts")
    fill_in_plan(tab)
    press_unanswered(tab, "Open the count")
    expect sue.send(Server.stocktakes.list()).size == 1
    sue.send(closing(unsettled: 0))
    wait(10s)
    fill_in_plan(tab)
    tab.click("Open the count")
    expect sue.send(Server.stocktakes.list()).size == 2 and tab.address() == "/counts/2/setup"
  })
}

test "items that were copied with no answer, and then removed, are copied again" {
  set_time_limit(2m)
  play(() => {
    (sue, button) = (open_shop().sue, "Copy the last count's items")
    sue.send(closing(unsettled: 2))
    _ = sue.send(Server.stocktakes.open(plan_for("08:00")))
    tab = sue.open_tab("/counts/2/setup")
    press_unanswered(tab, button)
    copied = sue.send(Server.items.list(2))
    expect copied.size == 2
    for item in copied { sue.send(Server.items.remove(2, calls.Seen.of(item))) }
    wait(10s)
    tab.click(button)
    expect sue.send(Server.items.list(2)).size == 2
  })
}

// ## Whatever can be done again

// What someone can do, have taken back, and then do again in just the same way. The screen's
// address has MILK for that item's id.
table Deed    | screen: Str {
  count       | "/counts/1/items/MILK"
  log         | "/movements"
  strike      | "/counts/1/items/MILK"
  paste_sales | "/counts/1/till"
  ask_recount | "/counts/1/items/MILK"
  close       | "/counts/1"
  reopen      | "/counts/1"
  replan      | "/counts/1/setup"
  add_item    | "/counts/1/setup"
  edit_item   | "/counts/1/setup"
  paste_items | "/counts/1/setup"
  invite      | "/people"
  promote     | "/people"
  disable     | "/people"
}

// Opens its form or its confirmation, fills that in, and returns the button that's left to press.
fn Deed.begin(self, tab: BrowserTab) -> Text {
  match self {
    :count => EntryForm.count_dialog.fill_in(tab, quantity: 30)
    :log => EntryForm.in_and_out.fill_in(tab, quantity: 1)
    :strike => fill_in(tab, css("[aria-label^='Strike out: Sale']"), then: "Strike it out")
    :paste_sales => {
      tab.type("Rows", till_text(["R1,10:00,M1,1"]))
      fill_in(tab, "Preview", then: "Save")
    }
    :ask_recount => fill_in(tab, "Ask for a recount of Milk", then: "Ask for the recount")
    :close => fill_in(tab, "Close the count", then: "Close it")
    :reopen => "Reopen"
    :replan => fill_in(tab, "Change the details", "Name", "Easter count", then: "Save")
    :add_item => fill_in(tab, "Add an item", "Item name", "Oats", then: "Add")
    :edit_item => fill_in(tab, "Edit Tea", "Item name", "Oats", then: "Save")
    :paste_items => fill_in(tab, "Paste from a spreadsheet", "Rows", "Name\nOats", then: "Import")
    :invite => {
      tab.type("Their name", "bo")
      tab.type("Their email", "bo@example.com")
      "Invite"
    }
    :promote => "Make ann@example.com supervisor"
    :disable => "Disable ann@example.com"
  }
}

fn fill_in(tab: BrowserTab, opener: Str, field: Str = "", text: Str = "", then: Str) -> Text {
  tab.click(opener)
  if not field.is_empty() { tab.type(field, text) }
  then
}

// Whether the server has the deed, just once, and it hasn't been taken back.
fn Deed.is_done_once(self, shop: Shop) -> Bool {
  (sue, events) = (shop.sue, milk_history(shop).events)
  match self {
    :count | :log =>
      events[2..].filter(it => it.may_strike) is [only] and only.position == events.size - 1
    :strike => events[1].struck_by is not none
    :paste_sales => {
      listed = sue.send(Server.pastes.list(1))
      listed.filter(it => it.undone_by is none) is [only] and only.number == listed.size
    }
    :ask_recount => milk_in(shop).status is :recount_asked
    :close => not sue.send(Server.stocktakes.one(1)).is_open
    :reopen => sue.send(Server.stocktakes.one(1)).is_open
    :replan => sue.send(Server.stocktakes.current_plan(1)) == renamed_plan()
    :add_item | :paste_items => oats_in(shop) is [_]
    :edit_item => oats_in(shop) is [only] and only.id == shop.tea
    :invite => listed_as("bo") is [only] and only.is_invited
    :promote => listed_as("ann")[0].role is :supervisor
    :disable => listed_as("ann")[0].is_disabled
  }
}

// Someone else does this, away from the tab.
fn Deed.take_back(self, shop: Shop) {
  (sue, admin) = (shop.sue, signed_in("admin"))
  match self {
    :count | :log => _ = sue.send(strike_at(shop, milk_history(shop).events.size - 1))
    :strike => _ = sue.send(restore_at(shop, 1))
    :paste_sales => sue.send(Server.pastes.undo(1, sue.send(Server.pastes.list(1)).size))
    :ask_recount => _ = shop.ann.send(counting(shop.milk, 40, "12:00"))
    :close => sue.send(Server.stocktakes.reopen(1))
    :reopen => sue.send(closing(unsettled: 2))
    :replan => _ = sue.send(Server.stocktakes.replan(1, Edit.of(renamed_plan(), plan_for("08:00"))))
    :add_item | :paste_items => sue.send(Server.items.remove(1, calls.Seen.of(oats_in(shop)[0])))
    :edit_item => {
      oats = copy oats_in(shop)[0].details
      _ = sue.send(Server.items.update(1, shop.tea, Edit.of(oats, Details { ..oats, name: "Tea" })))
    }
    :invite => admin.send(Server.people.withdraw(listed_as("bo")[0].id))
    :promote => admin.send(Server.people.set_role(listed_as("ann")[0].id, :staff))
    :disable => admin.send(Server.people.set_disabled(listed_as("ann")[0].id, false))
  }
}

fn renamed_plan() -> Plan { Plan { ..plan_for("08:00"), name: "Easter count" } }

fn oats_in(shop: Shop) -> List<ListedItem> {
  shop.sue.send(Server.items.list(1)).filter(item => item.details.name == "Oats")
}

fn listed_as(name: Str) -> List<Person> {
  signed_in("admin").send(Server.people.list()).filter(person => person.name == name)
}

test "whatever is begun afresh after a lost reply is done, or stopped once and says so" {
  set_time_limit(5m)
  play(() => {
    (deed, shop) = (Deed.all[each(0..Deed.all.size)], shop_at_noon())
    _ = shop.ann.send(moving(shop.milk, :sale, 2, "09:00"))
    if deed is :ask_recount { _ = shop.ann.send(counting(shop.milk, 40, "12:00")) }
    if deed is :reopen { shop.sue.send(closing(unsettled: 2)) }
    address = deed.screen.replace("MILK", shop.milk)
    tab = signed_in("admin").open_tab(address)
    press_unanswered(tab, deed.begin(tab))
    expect deed.is_done_once(shop)
    deed.take_back(shop)
    expect not deed.is_done_once(shop)
    wait(10s)
    leave_what_failed(tab, deed)
    button = deed.begin(tab)
    tab.click(button)

    // A request for a recount is stopped because its result has changed on the screen.
    if says(tab, if deed is :ask_recount { "try again" } else { "press again" }) {
      expect tab.texts(css("[class*=toast]")).all(toast => toast.is_empty())
      wait(1s)
      tab.click(if tab.is_visible(button) { button } else { deed.begin(tab) })
    }

    expect deed.is_done_once(shop)
  })
}

// A reload would make the page forget its unanswered save.
fn leave_what_failed(tab: BrowserTab, deed: Deed) {
  for button in ["Cancel", "Done", "Back to the rows"] {
    if tab.is_visible(button) { tab.click(button) }
  }

  if deed is :log | :invite {
    tab.click("All counts")
    tab.back()
  }
}

test "pressing again in the form that failed saves only once" {
  set_time_limit(2m)
  play(() => {
    (deed, shop) = (each(Deed.count, Deed.log, Deed.paste_sales), shop_at_noon())
    _ = shop.ann.send(moving(shop.milk, :sale, 2, "09:00"))
    tab = shop.sue.open_tab(deed.screen.replace("MILK", shop.milk))
    button = deed.begin(tab)
    press_unanswered(tab, button)
    if deed is not :paste_sales { tab.click("Just now") }
    tab.click(button)
    expect says(tab, "it's been saved only once")
    expect deed.is_done_once(shop)
  })
}

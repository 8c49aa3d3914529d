// Scenes on the Count screen, which staff carry round the shop.
import test_tabs
import server/scenarios
import ./account { joined }
import ./main { play }
import ./on_screen { says, shown }
import ./shop { counting, moving, open_shop }

with scenarios, test_tabs

test "staff are told when there's nothing to count" {
  play(() => {
    expect joined("ann").open_tab("/").is_visible("No stock count is open")
  })
}

test "a count that was noted earlier is rolled back from the time that's given" {
  play(() => {
    shop = open_shop()
    _ = shop.sue.send(moving(shop.milk, :sale, 3, "08:10"))
    _ = shop.sue.send(moving(shop.milk, :sale, 5, "08:45"))
    tab = shop.ann.open_tab("/")
    expect shown(tab, ".shelves h2") == ["Aisle 1", "Chiller"]
    tab.click("Count Milk")
    tab.type("How many are there?", "37")
    tab.click("Earlier")
    tab.type("Time", "08:30")
    tab.click("Save the count")
    expect says(tab, "Count saved. Milk: 40 at the official moment.")
      and says(tab, "1 of 2 counted")
    expect shown(tab, ".shelves strong") == ["Tea"]
    tab.click("Counted (1)")
    expect shown(tab, ".shelves small") == ["ann counted 37 at 8:30 AM"]
  })
}

test "a scanned code opens its item, and a mistake is explained" {
  play(() => {
    tab = open_shop().ann.open_tab("/")
    tab.type("Find an item", "m1")
    tab.press_in("Find an item", "enter")
    tab.type("How many are there?", "5012345678900")
    tab.click("Save the count")
    expect tab.is_visible("Enter a whole number from 0 to 999,999.")
    tab.type("How many are there?", "0")
    tab.click("Earlier")
    tab.type("Time", "20:30")
    tab.click("Save the count")
    expect tab.is_visible("That time hasn't come yet. Check the day and the time.")
    tab.click("Just now")
    tab.click("Save the count")
    expect says(tab, "Milk: 0 at the official moment.") and tab.value("Find an item") == ""
  })
}

test "a sale in the minute of someone else's count puts the item at the top, to count again" {
  play(() => {
    shop = open_shop()
    _ = shop.sue.send(counting(shop.milk, 40, "09:00"))
    tab = shop.ann.open_tab("/")
    tab.click("Counted (1)")
    tab.click("Log a movement of Milk")
    tab.type("How many?", "2")
    tab.click("Log it")
    expect says(tab, "Milk moved in the minute it was counted, so it needs a recount.")
    tab.click("To count (2)")
    expect shown(tab, ".shelves h2") == ["Count these again", "Aisle 1"]
    expect says(tab, "It moved at 9:00 AM, the minute it was counted.")
  })
}

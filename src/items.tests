import test_tabs
import server/scenarios
import ./main { play }
import ./on_screen { shown }
import ./shop { counting, open_shop }

with scenarios

test "a supervisor adds, edits and removes an item" with test_tabs {
  play(() => {
    tab = open_shop().sue.open_tab("/counts/1/setup")
    tab.click("Add an item")
    tab.type("Item name", "Apples")
    tab.type("Area of the shop", "Aisle 0")
    tab.type("On the books at the official moment", "7")
    tab.click("Add")
    tab.click("Done")
    expect shown(tab, "tbody tr:first-child td") == ["Apples", "", "Aisle 0", "7", "Edit"]

    tab.click("Edit Apples")
    tab.type("Code or barcode", "A1")
    tab.type("On the books at the official moment", "")
    tab.click("Save")
    expect shown(tab, "tbody tr:first-child td") == ["Apples", "A1", "Aisle 0", "", "Edit"]

    tab.click("Edit Apples")
    tab.click("Remove")
    expect shown(tab, "tbody td:first-child") == ["Tea", "Milk"]
  })
}

test "two items can't share a name or a code" {
  play(() => {
    sue = open_shop().sue
    expect sue.send(Server.items.add(1, Details { name: " MILK" })) fails e
      and e.message.contains("Another item is called")
    expect sue.send(Server.items.add(1, Details { name: "Oats", code: "m1" })) fails e
      and e.message == "Another item has the code m1."
  })
}

test "an edit from an old screen doesn't undo a newer one" {
  play(() => {
    shop = open_shop()
    was = copy shop.sue.send(Server.items.list(1))[0].details
    _ = shop.sue.send(Server.items.update(1, shop.milk, Edit.of(was, Details { ..was, book: 1 })))
    late = Server.items.update(1, shop.milk, Edit.of(was, Details { ..was, book: 2 }))
    expect shop.sue.send(late) fails e and e.code == "changed_elsewhere"
  })
}

test "an item that has been counted can't be removed" {
  play(() => {
    shop = open_shop()
    milk = copy shop.sue.send(Server.items.list(1))[0]
    _ = shop.ann.send(counting(milk.id, 40, "08:30"))
    expect shop.sue.send(Server.items.remove(1, Seen.of(milk))) fails e
      and e.message == "This item has entries, so it has to stay listed."
  })
}

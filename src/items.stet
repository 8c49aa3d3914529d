// The list of items to count, which a supervisor keeps.
import calls { Edit, Seen }
import fields
import unicode
import server/backend { Tx, User }
import server/private_rows { Private }
import ../share/action_id { ActionId }
import ./access
import ./roles { Supervisor }
import ./state { Book, Item, ItemKey, Label, Name, State }

pub data Details { name: Name, code: Label = "", area: Label = "", book: Book? = none }
pub data ListedItem { key id: Text, details: Details }

pub ListedItem is fields.Fields

export query list(supervisor: Supervisor, db: State, id: Int) -> List<ListedItem> {
  access.items(db, id).map(((key, _)) => listed(db, supervisor, key))
}

export mutation add(
  _: Supervisor,
  edit db: State,
  edit tx: Tx,
  id: Int,
  details: Details,
  _action_id: ActionId = "",
) -> Text {
  _ = access.stocktake_to_change(db, id)
  item_id = tx.new_id()
  save(edit db, (id, item_id), details)
  item_id
}

export mutation update(
  supervisor: Supervisor,
  edit db: State,
  id: Int,
  item_id: Text,
  change: Edit<Details>,
  _action_id: ActionId = "",
) -> Details {
  _ = access.stocktake_to_change(db, id)
  details = change.over(listed(db, supervisor, (id, item_id)).details)
  save(edit db, (id, item_id), details)
  details
}

export mutation remove(supervisor: Supervisor, edit db: State, id: Int, seen: Seen<ListedItem>) {
  _ = access.stocktake_to_change(db, id)
  key: ItemKey = (id, seen.value.id)
  seen.check_unchanged(listed(db, supervisor, key))
  if db.ledgers.has(key) {
    fail calls.invalid("This item has entries, so it has to stay listed.")
  }

  db.items.remove(key)
  db.books.remove(key)
}

pub fn listed(db: State, supervisor: Supervisor, key: ItemKey) -> ListedItem {
  Item { name, code, area } = access.item(db, key)
  book = access.book(db, User.of_staff(supervisor), key)
  ListedItem { id: key.1, details: Details { name, code, area, book } }
}

// Staff find an item by its name or its code, so no two may share either.
pub fn save(edit db: State, key: ItemKey, details: Details) {
  Details { name, code, area, book } = details
  if with_name(db, key.0, name) is some(other) and other != key {
    fail calls.invalid("Another item is called “{name}”.")
  }

  if with_code(db, key.0, code) is some(other) and other != key {
    fail calls.invalid("Another item has the code {code}.")
  }

  db.items.put(key, Item { name, code, area })
  match book {
    some(quantity) => db.books.put(key, Private("supervisors", quantity))
    none => db.books.remove(key)
  }
}

pub fn with_name(db: State, id: Int, name: Str) -> ItemKey? {
  claim if result is some(key) { key.0 == id }

  db.items.find(it => it.name, (id, unicode.name_key(name))).map(found => found.0)
}

pub fn with_code(db: State, id: Int, code: Str) -> ItemKey? {
  claim if result is some(key) { key.0 == id }

  db.items.find(it => it.code, (id, unicode.name_key(code))).map(found => found.0)
}

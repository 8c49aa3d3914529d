// Who may see and do what. Queries and mutations get their rows from these functions. Whatever only
// a supervisor may do takes a `Supervisor`, and so never runs for anyone else.
import calls
import server/backend { User }
import server/private_rows
import ./ledger { Entry, Ledger }
import ./roles
import ./state { Book, Item, ItemKey, State, Stocktake, open_key }

// Everyone who has been invited works in the one shop, and may see all of its stocktakes.
pub fn stocktakes(db: State) -> List<(Int, Stocktake)> { db.stocktakes.all().reversed().to_list() }

pub fn open_stocktake(db: State) -> (Int, Stocktake)? {
  db.stocktakes.find(it => it.open, open_key)
}

pub fn stocktake(db: State, id: Int) -> Stocktake {
  db.stocktakes.get(id) else fail calls.not_found("There's no such stock count.")
}

pub fn stocktake_to_change(db: State, id: Int) -> Stocktake {
  found = stocktake(db, id)
  if not found.is_open {
    fail calls.invalid("“{found.name}” has been closed. A supervisor can reopen it.")
  }

  found
}

pub fn items(db: State, id: Int) -> List<(ItemKey, Item)> {
  claim every (key, item) in result { key.0 == id and db.items.row(key) == item }
  claim every key: ItemKey {
    if key.0 == id and db.items.has(key) { result.any(row => row.0 == key) }
  }

  claim every later in 0..result.size {
    every earlier in 0..later { result[earlier].0 != result[later].0 }
  }

  db.items.all().under(id).to_list()
}

pub fn item(db: State, key: ItemKey) -> Item {
  db.items.get(key) else fail calls.not_found("That item isn't in this stock count.")
}

// Staff count blind, so to them no item has a book figure.
pub fn book(db: State, user: User, key: ItemKey) -> Book? {
  claim if user.role <= roles.Role.staff.rank() { result is none }
  claim if user.role >= roles.Role.supervisor.rank() {
    match db.books.row(key) {
      some(saved) => result is some(figure) and saved == private_rows.Private(saved.owner, figure)
      none => result is none
    }
  }

  if not roles.supervises(user.role) { return none }
  stored = try db.books.get(key)
  try stored.read(private_rows.read_as(stored.owner))
}

pub fn ledger_of(db: State, key: ItemKey) -> Ledger {
  claim if succeeds {
    match db.ledgers.row(key) {
      some(saved) => result == saved
      none => result.entries.is_empty()
        and result.review is :undecided
        and db.stocktakes.row(key.0)?.moment == result.moment
    }
  }

  _ = item(db, key)
  db.ledgers.get(key) else Ledger(stocktake(db, key.0).moment)
}

pub fn may_strike(user: User, entry: Entry) -> Bool {
  roles.supervises(user.role) or entry.made.user_id == user.id
}

pub fn may_restore(user: User) -> Bool { roles.supervises(user.role) }

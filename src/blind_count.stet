// Proves that nothing which staff read or do depends on the book figures. Nothing calls this code.
//
// Each export that staff may use, and that's handed the tables, is run twice: on the books as they
// are, and on any others at all. access.tests checks that staff are refused the rest.
import calls { CallError }
import error
import extra/data_table { Query }
import server/backend { Tx, User }
import server/private_rows { Private }
import server/store
import ../share/stock { Counted, Movement }
import ./account
import ./entries
import ./history
import ./items
import ./items { Details }
import ./movement_log
import ./results
import ./shop_clock { ClockTime }
import ./state { Book, ItemKey, State }
import ./stocktakes

pub type Books = store.Table<ItemKey, Private<Book>>

type Answer<T> = replied(T) | refused(CallError) | failed(error.Error)

fn answer<T>(call: fn() -> T fails CallError | error.Error) -> Answer<T> {
  :replied(call() catch problem {
    return match problem {
      CallError(refusal) => :refused(refusal)
      error.Error(failure) => :failed(failure)
    }
  })
}

// This doesn't call `roles.supervises`, or a mistake there would change the rule with the code.
fn is_staff(user: User) -> Bool { user.role <= 0 }

fn with_books(db: State, books: Books) -> State {
  var other = copy db
  other.books = copy books
  other
}

// ## What staff read

fn reads_alike<T>(
  user: User,
  db: State,
  books: Books,
  ask: fn(State) -> T fails CallError | error.Error,
) -> ProofOnly<Bool> {
  if not is_staff(user) { return proof_only(true) }
  other = with_books(db, books)
  (first, second) = (answer(() => ask(db)), answer(() => ask(other)))
  proof_only(identical(first, second))
}

pub fn sheet_is_blind(user: User, db: State, books: Books, id: Int) -> ProofOnly<Bool>
    fails nothing {
  claim result

  reads_alike(user, db, books, it => results.sheet(user, it, id))
}

pub fn open_sheet_is_blind(user: User, db: State, books: Books) -> ProofOnly<Bool> fails nothing {
  claim result

  reads_alike(user, db, books, it => results.open_sheet(user, it))
}

pub fn history_is_blind(user: User, db: State, books: Books, key: ItemKey) -> ProofOnly<Bool>
    fails nothing {
  claim result

  reads_alike(user, db, books, it => history.of_item(user, it, key.0, key.1))
}

pub fn movement_log_is_blind(user: User, db: State, books: Books, query: Query) -> ProofOnly<Bool>
    fails nothing {
  claim result

  reads_alike(user, db, books, it => movement_log.page(user, it, query))
}

pub fn headings_are_blind(user: User, db: State, books: Books) -> ProofOnly<Bool> fails nothing {
  claim result

  reads_alike(user, db, books, it => stocktakes.list(user, it))
}

pub fn heading_is_blind(user: User, db: State, books: Books, id: Int) -> ProofOnly<Bool>
    fails nothing {
  claim result

  reads_alike(user, db, books, it => stocktakes.one(user, it, id))
}

pub fn own_name_is_blind(user: User, db: State, books: Books) -> ProofOnly<Bool> fails nothing {
  claim result

  reads_alike(user, db, books, it => account.my_name(user, it))
}

// ## What staff do

// The answers are the same, and so is all that's saved, so no later query can tell them apart.
fn writes_alike<T>(
  user: User,
  edit db: State,
  edit tx: Tx,
  books: Books,
  send: fn(edit State, edit Tx) -> T fails CallError | error.Error,
) -> ProofOnly<Bool> {
  if not is_staff(user) { return proof_only(true) }
  var other = with_books(db, books), other_tx = copy tx
  first = answer(() => send(edit db, edit tx))

  // allow(lost-edit): This second run is only compared with the first.
  second = answer(() => send(edit other, edit other_tx))
  saved = with_books(db, books)
  proof_only(identical(first, second) and identical(saved, other) and identical(tx, other_tx))
}

pub fn count_is_blind(
  user: User,
  edit db: State,
  edit tx: Tx,
  books: Books,
  key: ItemKey,
  quantity: Counted,
  at: ClockTime?,
) -> ProofOnly<Bool> fails nothing {
  claim result

  writes_alike(user, edit db, edit tx, books, (edit it, edit its_tx) => {
    entries.count(user, edit it, edit its_tx, key.0, key.1, quantity, at)
  })
}

pub fn log_is_blind(
  user: User,
  edit db: State,
  edit tx: Tx,
  books: Books,
  key: ItemKey,
  movement: Movement,
  at: ClockTime?,
  is_separate: Bool,
) -> ProofOnly<Bool> fails nothing {
  claim result

  Movement { kind, quantity, reference, .. } = movement
  writes_alike(user, edit db, edit tx, books, (edit it, edit its_tx) => {
    entries.log(
      user,
      edit it,
      edit its_tx,
      key.0,
      key.1,
      kind,
      quantity,
      at,
      reference,
      is_separate,
    )
  })
}

pub fn strike_is_blind(
  user: User,
  edit db: State,
  edit tx: Tx,
  books: Books,
  key: ItemKey,
  position: Int,
) -> ProofOnly<Bool> fails nothing {
  claim result

  writes_alike(user, edit db, edit tx, books, (edit it, edit its_tx) => {
    entries.strike(user, edit it, edit its_tx, key.0, key.1, position)
  })
}

// ## What a supervisor saves

// Saving an item leaves no trace of its book figure in any other table.
pub fn saving_is_blind(
  edit db: State,
  key: ItemKey,
  details: Details,
  book: Book?,
) -> ProofOnly<Bool> fails nothing {
  claim result

  var other = copy db
  _ = answer(() => items.save(edit db, key, details))

  // allow(lost-edit): This second run is only compared with the first.
  _ = answer(() => items.save(edit other, key, Details { ..details, book }))
  saved = with_books(db, other.books)
  proof_only(identical(saved, other))
}

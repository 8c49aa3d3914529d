// What the server saves, and the rules that every change has to follow. Rows are held in memory,
// and each change is synced to a log on disk before the reply is sent.
//
// The code says "stocktake" for what people call a stock count, and keeps "count" for one item's.
import unicode
import server/members
import server/private_rows { Private }
import server/saved_state
import server/store
import ../share/minutes { Minute }
import ./history_rules
import ./ledger { Ledger, Stamp }
import ./roles
import ./roles { Role }

// A form shows the message that follows each `where`.
pub type Name = Text
  where not it.is_blank() and it.char_count() <= 100, "Enter a name of up to 100 characters."

// A count is a close call if its item moved within this many minutes of it.
pub type Margin = Int where 1 <= it <= 120, "Choose from 1 to 120 minutes."

pub data Stocktake { name: Name, zone: Text, moment: Minute, margin: Margin, is_open: Bool }

pub data StocktakeIndexes { open: store.Index<Int> }

// Every open stocktake would have this same unique key, so the store never saves a second one.
pub const open_key = 0

pub StocktakeIndexes is store.Indexes<Int, Stocktake> {
  fn add_keys(edit self, _id: Int, stocktake: Stocktake) {
    if stocktake.is_open { @open.add_unique(open_key) }
  }
}

pub type Label = Text where it.char_count() <= 60, "Keep this to 60 characters."

// The stocktake's id, and then the item's.
pub type ItemKey = (Int, Text)

pub data Item { name: Name, code: Label, area: Label }

pub data ItemIndexes { name: store.Index<(Int, Text)>, code: store.Index<(Int, Text)> }

pub ItemIndexes is store.Indexes<ItemKey, Item> {
  fn add_keys(edit self, key: ItemKey, item: Item) {
    @name.add_unique((key.0, unicode.name_key(item.name)))
    code_key = unicode.name_key(item.code)
    if not code_key.is_empty() { @code.add_unique((key.0, code_key)) }
  }
}

// What the books say there should be. Books that have missed a delivery can be below zero.
pub type Book = Int where -999_999 <= it <= 999_999, "Enter a whole number of up to six digits."

// A paste of the till's sales that added something. `first` and `last` are its movements' times.
pub data Paste {
  made: Stamp,
  added: Int,
  first: Minute,
  last: Minute,
  typed_struck: Int,  // How many typed movements it struck out.
  undone: Stamp? = none,
}

pub type State {
  // By user id. These are shown to others, and email addresses aren't.
  pub names: store.Table<Text, Name> = store.Table(),

  // Numbered from 1.
  pub stocktakes: store.Table<Int, Stocktake, store.InMemory, StocktakeIndexes> = store.Table(),
  pub items: store.Table<ItemKey, Item, store.InMemory, ItemIndexes> = store.Table(),
  pub books: store.Table<ItemKey, Private<Book>> = store.Table(),
  // An item gets one at its first entry.
  pub ledgers: store.Table<ItemKey, Ledger> = store.Table(),
  // By the stocktake's id, and then numbered from 1.
  pub pastes: store.Table<(Int, Int), Paste> = store.Table(),
}

pub State is store.Tables

pub const database = saved_state.Database<State>.new()

// Users sign in with an email address that they've shown is theirs. Their session is in a cookie.
pub const store_options: saved_state.Options = saved_state.Options {
  members: members.Options {
    token_transport: :cookie,
    names: :confirmed_emails,
    top_role: Role.admin.rank(),  // This lets one admin remove another who has left.
  },
}

pub State is saved_state.Stored {
  keeps_members = true
  keeps_jobs = true
  staff_role = Role.supervisor.rank()  // The lowest rank for an export that takes a `Supervisor`.

  // This runs after every change, whichever mutation made it. If a rule is broken, nothing is
  // saved.
  fn rules(before: State, after: State, edit tx: saved_state.Tx) {
    State { names, stocktakes, items, books, ledgers, pastes } = after
    is_supervisor = roles.supervises(tx.role)

    only_own_name = names.all_changes(before.names, (member_id, _, _) => member_id == tx.user_id)
    tx.guard_rule("only a supervisor can set someone else's name", only_own_name or is_supervisor)

    // Saved accounts may already share a name, so this isn't an invariant or a unique index.
    only_free_names = names.all_new_values(
      before.names,
      name => unicode.name_key(name),
      key => names.all().values().count(name => unicode.name_key(name) == key) == 1,
    )
    tx.guard_rule("nobody is given a name that another account has", only_free_names)

    kept_running = tx.keeps_rule(
      "only a supervisor opens, changes or closes a stock count",
      stocktakes.all_changes(before.stocktakes, (_, _, _) => is_supervisor),
    )
    proved require kept_running

    kept_listing = tx.keeps_rule(
      "only a supervisor lists the items and what the books say",
      items.all_changes(before.items, (_, _, _) => is_supervisor)
        and books.all_changes(before.books, (_, _, _) => is_supervisor),
    )
    proved require kept_listing

    kept_accepting = tx.keeps_rule(
      "only a supervisor accepts a result",
      ledgers.all_new_values(
        before.ledgers,
        it => it.review,
        review => is_supervisor or review is not :accepted(_),
      ),
    )
    proved require kept_accepting

    kept_pasting = tx.keeps_rule(
      "only a supervisor makes or undoes a paste, under their own name, and none is erased",
      pastes.all_changes(before.pastes, (_, old_row, new_row) => {
        is_supervisor and history_rules.is_honest_paste(old_row, new_row, stamp_of(tx))
      }),
    )
    proved require kept_pasting

    kept_closed = tx.keeps_rule(
      "a closed stock count doesn't change, except by being reopened",
      items.all_changes(before.items, (key, _, _) => before.is_open(key.0))
        and books.all_changes(before.books, (key, _, _) => before.is_open(key.0))
        and ledgers.all_changes(before.ledgers, (key, _, _) => before.is_open(key.0))
        and pastes.all_changes(before.pastes, (key, _, _) => before.is_open(key.0))
        and stocktakes.all_changes(before.stocktakes, (_, old_row, new_row) => {
          was = old_row else return true
          was.is_open or new_row == Stocktake { ..was, is_open: true }
        }),
    )
    proved require kept_closed

    is_honest = ledgers.all_changes(before.ledgers, (_, old_ledger, new_ledger) => {
      changed = new_ledger else return false
      earlier = old_ledger else Ledger(changed.moment)
      history_rules.is_honest(earlier.entries, changed.entries, stamp_of(tx), is_supervisor)
    })

    kept_honest =
      tx.keeps_rule("no entry is erased, rewritten, forged or dated in the future", is_honest)
    proved require kept_honest
  }

  // These are also tested on the rows that a new release starts with.
  fn invariants(before: State, after: State, edit checks: saved_state.Checks) {
    State { stocktakes, items, ledgers, .. } = after

    has_one_moment = ledgers.all_changes(before.ledgers, (key, _, kept) => {
      kept is none or kept?.moment == stocktakes.get(key.0)?.moment
    })
      and stocktakes.all_changes(before.stocktakes, (id, _, stocktake) => {
        ledgers.all().under(id).values().all(kept => kept.moment == stocktake?.moment)
      })

    checks.guard_rule("every item is rolled to the same official moment", has_one_moment)

    has_items = ledgers.all_changes(before.ledgers, (key, _, _) => items.has(key))
      and items.all_changes(before.items, (key, _, _) => items.has(key) or not ledgers.has(key))
    checks.guard_rule("an item that has entries stays on the list", has_items)
  }
}

fn State.is_open(self, id: Int) -> Bool { @stocktakes.get(id)?.is_open == true }

pub fn stamp_of(tx: saved_state.Tx) -> Stamp {
  Stamp { user_id: tx.user_id, minute: minutes.containing(tx.now) }
}

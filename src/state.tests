// These tests break each rule in `State.rules` on purpose. The mutations never do, so nothing else
// would notice if a rule were weakened or removed.
import calls
import ../share/stock { Count }
import ./rolling { sale }

const milk: ItemKey = (1, "milk")

fn spring_count() -> Stocktake {
  Stocktake { name: "Spring", zone: "UTC", moment: 100, margin: 5, is_open: true }
}

fn open_shop() -> State {
  var shop = State {}
  shop.stocktakes.insert(1, spring_count())
  shop.items.insert(milk, Item { name: "Milk", code: "", area: "" })
  shop.ledgers.insert(milk, counted_by("ann", 40))
  shop
}

fn now_by(user_id: Str) -> Stamp { Stamp { user_id, minute: 200 } }

fn counted_by(user_id: Str, quantity: Int) -> Ledger {
  var kept = Ledger(100)
  kept.add_count(Count { quantity, minute: 150 }, now_by(user_id))
  kept
}

// Returns the rule that the edit breaks, if any. Sue is the only supervisor, and it's minute 200.
fn broken_by(
  user_id: Str,
  before: State,
  make_edit: fn(edit State) fails calls.CallError,
) -> Text? {
  rank = if user_id == "sue" { Role.supervisor.rank() } else { Role.staff.rank() }
  var after = copy before, tx = saved_state.fake_tx(user_id, Moment.epoch() + 200m, rank)
  make_edit(edit after)
  saved_state.run_rules(before, after, edit tx)
  tx.broken_rule.map(rule => "{rule.text()}")
}

test "only a supervisor can set someone else's name" {
  expect broken_by(each("ann", "sue"), open_shop(), db => db.names.put("ann", "Ann")) is none
  expect broken_by("bo", open_shop(), db => db.names.put("ann", "Ann")) is not none
}

test "nobody is given another's name, but accounts that already share one keep it" {
  var shop = open_shop()
  for user_id in ["ann", "other-ann"] { shop.names.put(user_id, "Ann") }
  shop.names.put("bo", "Bo")
  expect broken_by("sue", shop, db => db.names.put(each("cy", "ann"), " BO")) is not none
  expect broken_by("sue", shop, db => db.names.put("cy", "Cy")) is none
  expect broken_by("sue", shop, db => db.names.put("ann", "ANN")) is none
}

test "only a supervisor changes a stock count" {
  closed = Stocktake { ..spring_count(), is_open: false }
  expect broken_by("sue", open_shop(), db => db.stocktakes.put(1, closed)) is none
  expect broken_by("ann", open_shop(), db => db.stocktakes.put(1, closed)) is not none
}

fn may_edit_milk(user_id: Str, make_edit: fn(edit Ledger) fails calls.CallError) -> Bool {
  broken_by(user_id, open_shop(), db => { _ = db.ledgers.update(milk, make_edit) }) is none
}

test "only a supervisor lists items and book figures" {
  oats = Item { name: "Oats", code: "", area: "" }
  expect broken_by("sue", open_shop(), db => db.items.put(milk, oats)) is none
  expect broken_by("ann", open_shop(), db => db.items.put(milk, oats)) is not none
  expect broken_by("ann", open_shop(), db => db.books.put(milk, Private("ann", 1))) is not none
}

test "only a supervisor decides" {
  user_id = each("sue", "ann")
  expect may_edit_milk(user_id, it => it.accept(now_by(user_id))) == (user_id == "sue")
  expect may_edit_milk(user_id, it => it.ask_for_recount("", now_by(user_id))) == (user_id == "sue")
}

test "an entry isn't forged or dated in the future" {
  expect may_edit_milk("bo", it => it.add_movement(sale(1, 200), now_by("bo")))
  expect not may_edit_milk("bo", it => it.add_movement(sale(1, 200), now_by("ann")))
  expect not may_edit_milk("bo", it => it.add_movement(sale(1, 201), now_by("bo")))
  expect not may_edit_milk(
    "bo",
    it => it.add_count(Count { quantity: 1, minute: 201 }, now_by("bo")),
  )
}

test "an entry isn't erased or rewritten, or struck out by other staff" {
  expect broken_by("sue", open_shop(), db => db.ledgers.remove(milk)) is not none
  expect broken_by("sue", open_shop(), db => db.ledgers.put(milk, Ledger(100))) is not none
  expect broken_by("ann", open_shop(), db => db.ledgers.put(milk, counted_by("ann", 41)))
    is not none
  user_id = each("ann", "sue", "bo")
  expect may_edit_milk(user_id, it => it.strike(0, now_by(user_id))) == (user_id != "bo")
}

test "only a supervisor adds or undoes a till movement" {
  user_id = each("sue", "ann")
  var pasted = counted_by("ann", 40), shop = open_shop()
  pasted.add_paste(1, [sale(1, 120)], overlapping: [], doubles: Set<Int>(), now_by(user_id))
  expect (broken_by(user_id, shop, db => db.ledgers.put(milk, pasted)) is none)
    == (user_id == "sue")
  shop.ledgers.put(milk, pasted)
  pasted.undo_paste(1, now_by(user_id))
  expect (broken_by(user_id, shop, db => db.ledgers.put(milk, pasted)) is none)
    == (user_id == "sue")
}

test "only a supervisor restores a movement, under their own name" {
  var kept = counted_by("ann", 40), shop = open_shop()
  kept.add_movement(sale(1, 120), now_by("ann"))
  kept.strike(1, now_by("ann"))
  shop.ledgers.put(milk, kept)
  (user_id, signature) = (each("sue", "ann"), each("sue", "ann"))
  kept.restore(1, now_by(signature))
  expect (broken_by(user_id, shop, db => db.ledgers.put(milk, kept)) is none)
    == (user_id == "sue" and signature == "sue")
}

test "a strike is never erased or forged, and a count is never restored" {
  (ann, sue) = (now_by("ann"), now_by("sue"))
  standing = ledger.Entry { fact: :moved(sale(1, 120)), made: sue }
  struck = ledger.Entry { ..standing, struck: ann }
  restored = ledger.Entry {
    ..standing,
    restorings: [ledger.Restoring { struck: ann, restored: sue }],
  }

  count = ledger.Fact.counted(Count { quantity: 1, minute: 120 })
  expect history_rules.is_honest([struck], [restored], sue, is_supervisor: true)
  expect not history_rules.is_honest([], [restored], sue, is_supervisor: true)
  for (before, after) in [
    (struck, standing),
    (restored, standing),
    (ledger.Entry { ..restored, struck: ann }, restored),
    (ledger.Entry { ..struck, fact: count }, ledger.Entry { ..restored, fact: count }),
  ] {
    expect not history_rules.is_honest([before], [after], sue, is_supervisor: true)
  }
}

fn pasted_by(user_id: Str) -> Paste {
  Paste { made: now_by(user_id), added: 1, first: 120, last: 120, typed_struck: 0 }
}

test "the record of a paste is its supervisor's, and only changes by being undone" {
  var shop = open_shop()
  expect broken_by("sue", shop, db => db.pastes.put((1, 1), pasted_by("sue"))) is none
  expect broken_by(each("sue", "ann"), shop, db => db.pastes.put((1, 1), pasted_by("ann")))
    is not none

  undone = Paste { ..pasted_by("sam"), undone: now_by("sue") }
  shop.pastes.put((1, 1), pasted_by("sam"))
  expect broken_by("sue", shop, db => db.pastes.put((1, 1), undone)) is none
  expect broken_by("sue", shop, db => db.pastes.put((1, 1), Paste { ..undone, added: 2 }))
    is not none
  expect broken_by("sue", shop, db => db.pastes.remove((1, 1))) is not none
  shop.pastes.put((1, 1), undone)
  expect broken_by("sue", shop, db => db.pastes.put((1, 1), pasted_by("sam"))) is not none
}

test "a ledger keeps its item, and its stock count's moment" {
  later = Stocktake { ..spring_count(), moment: 101 }
  expect broken_by("sue", open_shop(), db => db.stocktakes.put(1, later)) is not none
  expect not may_edit_milk("sue", it => it.move_moment(101, now_by("sue")))
  expect broken_by("sue", open_shop(), db => db.items.remove(milk)) is not none
}

test "a closed stock count can only be reopened" {
  var closed = open_shop()
  closed.stocktakes.put(1, Stocktake { ..spring_count(), is_open: false })
  expect broken_by("sue", closed, db => db.stocktakes.put(1, spring_count())) is none

  which = each(0..5)
  broken = broken_by("sue", closed, db => match which {
    0 => db.stocktakes.put(1, Stocktake { ..spring_count(), margin: 9 })
    1 => db.items.put(milk, Item { name: "Oats", code: "", area: "" })
    2 => db.books.put(milk, Private("supervisors", 1))
    3 => db.pastes.put((1, 1), pasted_by("sue"))
    else => {
      _ = db.ledgers.update(milk, kept => kept.accept(now_by("sue")))
    }
  })

  expect broken is some(rule) and rule.contains("a closed stock count doesn't change")
}

// These tests break each rule in `State.rules` on purpose. The mutations never do, so nothing else
// would notice if a rule were weakened or removed.

fn spring_count() -> Stocktake {
  Stocktake { name: "Spring", zone: "UTC", moment: 100, margin: 5, is_open: true }
}

fn open_shop() -> State {
  var shop = State {}
  shop.stocktakes.insert(1, spring_count())
  shop
}

// Returns the rule that the edit breaks, if any. Sue is the only supervisor, and it's minute 200.
fn broken_by(user_id: Str, before: State, make_edit: fn(edit State)) -> Text? {
  rank = if user_id == "sue" { Role.supervisor.rank() } else { Role.staff.rank() }
  var after = copy before, tx = saved_state.fake_tx(user_id, Moment.epoch() + 200m, rank)
  make_edit(edit after)
  saved_state.run_rules(before, after, edit tx)
  tx.broken_rule.map(rule => "{rule.text()}")
}

test "only a supervisor can set someone else's name" {
  expect broken_by(each("ann", "sue"), open_shop(), db => db.names.put("ann", "Ann")) is none
  expect broken_by("bo", open_shop(), db => db.names.put("ann", "Ann")) is not none
}

test "only a supervisor changes a stock count" {
  closed = Stocktake { ..spring_count(), is_open: false }
  expect broken_by("sue", open_shop(), db => db.stocktakes.put(1, closed)) is none
  expect broken_by("ann", open_shop(), db => db.stocktakes.put(1, closed)) is not none
}

// Recording counts and movements. Each mutation answers with where its item now stands.
import calls
import server/backend { Tx, User }
import ../share/action_id { ActionId }
import ../share/minutes
import ../share/minutes { Minute }
import ../share/stock
import ../share/stock { Count, Counted, Kind, Moved, Movement, Reference }
import ./access
import ./lookalikes
import ./results
import ./results { Line }
import ./shop_clock
import ./shop_clock { ClockTime }
import ./state { ItemKey, State, Stocktake, stamp_of }
import ./time_limits

// With no `at`, it was counted just now.
export mutation count(
  user: User,
  edit db: State,
  edit tx: Tx,
  id: Int,
  item_id: Text,
  quantity: Counted,
  at: ClockTime?,
  _action_id: ActionId = "",
) -> Line {
  claim if succeeds {
    sender = stamp_of(old tx)
    is_reply_for(result, old db, db, (id, item_id))
      and db.ledgers.row((id, item_id))?.last_count() is some((saved, made))
      and made == sender
      and saved.quantity == quantity
      and is_time_of(saved.minute, at, db, id, now: sender.minute)
  }

  stamp = stamp_of(tx)
  minute = minute_of(at, access.stocktake_to_change(db, id), now: stamp.minute)
  var kept = access.ledger_of(db, (id, item_id))
  kept.add_count(Count { quantity, minute }, stamp)
  db.ledgers.put((id, item_id), kept)
  results.line(db, user, (id, item_id))
}

// Two people can easily log the same delivery. So a movement that looks like another is refused
// until its sender says that it `is_separate`.
export mutation log(
  user: User,
  edit db: State,
  edit tx: Tx,
  id: Int,
  item_id: Text,
  kind: Kind,
  quantity: Moved,
  at: ClockTime?,
  reference: Reference = "",
  is_separate: Bool = false,
  _action_id: ActionId = "",
) -> Line {
  claim if succeeds {
    earlier = access.ledger_of(old db, (id, item_id)).movements()
    logged = access.ledger_of(db, (id, item_id)).movements()
    is_reply_for(result, old db, db, (id, item_id))
      and logged.last() is some(saved)
      and logged == earlier + [Movement { kind, quantity, minute: saved.minute, reference }]
      and is_time_of(saved.minute, at, db, id, now: stamp_of(old tx).minute)
  }

  claim if succeeds and not is_separate {
    access.ledger_of(db, (id, item_id)).movements().last() is some(saved)
      and every other in access.ledger_of(old db, (id, item_id)).movements() {
        not other.looks_like(saved)
      }
      and every entry in access.ledger_of(old db, (id, item_id)).entries {
        if entry.standing_till() is some(other) { not lookalikes.resembles(saved, other) }
      }
  }

  stamp = stamp_of(tx)
  minute = minute_of(at, access.stocktake_to_change(db, id), now: stamp.minute)
  movement = Movement { kind, quantity, minute, reference }
  var kept = access.ledger_of(db, (id, item_id))
  if not is_separate and lookalikes.of_typed(movement, kept) is not none {
    fail calls.invalid("That looks like one that's already logged, so it hasn't been saved.")
      .with_code(stock.looks_logged)
  }

  kept.add_movement(movement, stamp)
  db.ledgers.put((id, item_id), kept)
  results.line(db, user, (id, item_id))
}

// An entry never moves or is rewritten, so its position says all that its sender saw.
export mutation strike(
  user: User,
  edit db: State,
  edit tx: Tx,
  id: Int,
  item_id: Text,
  position: Int,
  _action_id: ActionId = "",
) -> Line {
  claim if succeeds {
    is_reply_for(result, old db, db, (id, item_id))
      and access.ledger_of(db, (id, item_id)).entries.get(position)?.struck == stamp_of(old tx)
  }

  _ = access.stocktake_to_change(db, id)
  var kept = access.ledger_of(db, (id, item_id))
  if kept.entries.get(position) is some(entry) and not access.may_strike(user, entry) {
    fail calls.forbidden("Only a supervisor can strike out someone else's entry.")
  }

  kept.strike(position, stamp_of(tx))
  db.ledgers.put((id, item_id), kept)
  results.line(db, user, (id, item_id))
}

// No other item's ledger has changed, and the line shows this one's as it now is.
pub spec fn is_reply_for(line: Line, before: State, after: State, key: ItemKey) -> Bool {
  after.ledgers.differs_only_at(before.ledgers, key)
    and line.id == key.1
    and line.is_true_to(after, key.0)
}

spec fn is_time_of(minute: Minute, at: ClockTime?, db: State, id: Int, now: Minute) -> Bool {
  typed = at else return minute == now
  stocktake = db.stocktakes.row(id) else return false
  shop_clock.load(stocktake.zone) returns shop_zone
    and typed.minute_in(shop_zone) returns meant
    and minute == meant
}

fn minute_of(at: ClockTime?, stocktake: Stocktake, now: Minute) -> Minute {
  claim if succeeds { result <= now }

  typed = at else return now
  minute = typed.minute_in(shop_clock.load(stocktake.zone))
  time_limits.check_entry_time(minute, stocktake.moment, now)
  minute
}

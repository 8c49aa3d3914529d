// What a supervisor decides. Each mutation takes the lines as they were on the supervisor's screen,
// and refuses if they've changed since.
import calls { Seen }
import server/backend { Tx, User }
import ./access
import ./ledger { Reason }
import ./results
import ./results { Line }
import ./roles { Supervisor }
import ./state { ItemKey, State, stamp_of }

// Either all of the results are accepted, or none is.
export mutation accept(
  supervisor: Supervisor,
  edit db: State,
  edit tx: Tx,
  id: Int,
  seen: Seen<List<Line>>,
) {
  _ = access.stocktake_to_change(db, id)
  user = User.of_staff(supervisor)
  seen.check_unchanged(seen.value.map(line => results.line(db, user, (id, line.id))))
  for line in seen.value {
    var kept = access.ledger_of(db, (id, line.id))
    kept.accept(stamp_of(tx))
    db.ledgers.put((id, line.id), kept)
  }
}

export mutation ask_for_recount(
  supervisor: Supervisor,
  edit db: State,
  edit tx: Tx,
  id: Int,
  seen: Seen<Line>,
  reason: Reason,
) {
  _ = access.stocktake_to_change(db, id)
  key: ItemKey = (id, seen.value.id)
  seen.check_unchanged(results.line(db, User.of_staff(supervisor), key))
  var kept = access.ledger_of(db, key)
  kept.ask_for_recount(reason, stamp_of(tx))
  db.ledgers.put(key, kept)
}

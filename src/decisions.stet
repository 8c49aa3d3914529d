// What a supervisor decides. Each mutation takes the lines as they were on the supervisor's screen,
// and refuses if they've changed since.
import calls { Seen }
import server/backend { Tx, User }
import ../share/action_id { ActionId }
import ./access
import ./ledger { Reason }
import ./results
import ./results { Line }
import ./roles { Supervisor }
import ./state { ItemKey, State, stamp_of }

// Either all of the results are accepted, or none is.
export mutation accept(
  supervisor: Supervisor,
  edit db: State,
  edit tx: Tx,
  id: Int,
  seen: Seen<List<Line>>,
  _action_id: ActionId = "",
) {
  // Each line that they saw was still true, and the figure on it is the one that's accepted.
  claim if succeeds {
    every line in seen.value {
      line.is_true_to(old db, id) and is_accepted_as_shown(line, db, id)
    }
  }

  // No result that they didn't see is touched.
  claim every key: ItemKey {
    if key.0 != id or not seen.value.any(line => line.id == key.1) {
      db.ledgers.row(key) == (old db).ledgers.row(key)
    }
  }

  // An Accept button that's up to date works.
  claim if (old db).stocktakes.row(id)?.is_open == true
      and seen.value is [line]
      and line.status.can_be_accepted() {
    if results.line(old db, User.of_staff(supervisor), (id, line.id)) returns current
        and current == line {
      succeeds
    }
  }

  _ = access.stocktake_to_change(db, id)
  user = User.of_staff(supervisor)
  seen.check_unchanged(seen.value.map(line => results.line(db, user, (id, line.id))))
  for line in seen.value {
    var kept = access.ledger_of(db, (id, line.id))
    kept.accept(stamp_of(tx))
    db.ledgers.put((id, line.id), kept)
  }
}

spec fn is_accepted_as_shown(line: Line, db: State, id: Int) -> Bool {
  line.figure is some(figure) and db.ledgers.row((id, line.id))?.review == :accepted(figure)
}

export mutation ask_for_recount(
  supervisor: Supervisor,
  edit db: State,
  edit tx: Tx,
  id: Int,
  seen: Seen<Line>,
  reason: Reason,
  _action_id: ActionId = "",
) {
  claim if succeeds {
    seen.value.is_true_to(old db, id)
      and db.ledgers.row((id, seen.value.id))?.outcome() == :recount_asked
      and db.ledgers.differs_only_at((old db).ledgers, (id, seen.value.id))
  }

  _ = access.stocktake_to_change(db, id)
  key: ItemKey = (id, seen.value.id)
  seen.check_unchanged(results.line(db, User.of_staff(supervisor), key))
  var kept = access.ledger_of(db, key)
  kept.ask_for_recount(reason, stamp_of(tx))
  db.ledgers.put(key, kept)
}

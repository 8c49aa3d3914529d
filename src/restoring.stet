// Bringing back a movement that was struck out.
import calls
import zone { Zone }
import server/backend { Tx, User }
import ../share/stock { Movement }
import ./access
import ./entries { is_reply_for }
import ./paste_plan
import ./results
import ./results { Line }
import ./roles { Supervisor }
import ./shop_clock
import ./state { State, stamp_of }
import ./till

// The movement's time was checked when it was entered, and isn't checked again.
export mutation restore(
  supervisor: Supervisor,
  edit db: State,
  edit tx: Tx,
  id: Int,
  item_id: Text,
  position: Int,
) -> Line {
  claim if succeeds {
    was = access.ledger_of(old db, (id, item_id))
    is_reply_for(result, old db, db, (id, item_id))
      and was.entries.get(position) is not none
      and access.ledger_of(db, (id, item_id)).has_restored(was, position, stamp_of(old tx))
  }

  // No other table changes, so a paste that was undone stays undone.
  claim identical(db, State { ..old db, ledgers: db.ledgers })
  claim if fails { identical(db, old db) }

  shop_zone = shop_clock.load(access.stocktake_to_change(db, id).zone)
  var kept = access.ledger_of(db, (id, item_id))
  entry = kept.entries.get(position) else fail calls.not_found("There's no such entry.")
  if entry.fact is not :moved(_) { fail calls.invalid("Only a movement can be restored.") }
  if entry.struck is none {
    fail calls.invalid("That movement isn't struck out. Someone may have restored it already.")
  }

  if till.version_of(entry, kept.entries, shop_zone) is some(other) {
    fail calls.invalid(
      "That would be applied twice, as another paste has {describe(other, shop_zone)}. If that one is wrong, strike it out first."
    )
  }

  kept.restore(position, stamp_of(tx))
  db.ledgers.put((id, item_id), kept)
  results.line(db, User.of_staff(supervisor), (id, item_id))
}

fn describe(movement: Movement, shop_zone: Zone) -> Text {
  day = shop_clock.time_at(movement.minute, shop_zone).date
  reference = if movement.reference.is_blank() { "" } else { " ({movement.reference})" }
  "{paste_plan.describe(movement, shop_zone)} on {day}{reference}"
}

// Bringing back a movement that was struck out.
import calls
import zone { Zone }
import server/backend { Tx, User }
import ../share/action_id { ActionId }
import ../share/stock
import ../share/stock { Movement }
import ./access
import ./entries { is_reply_for }
import ./ledger { Entry, Ledger }
import ./lookalikes
import ./paste_plan
import ./results
import ./results { Line }
import ./roles { Supervisor }
import ./shop_clock
import ./state { State, stamp_of }
import ./till

// Someone may have entered the movement again since it was struck out. So one that looks like
// another is refused until the supervisor says that it `is_separate`. Its time was checked when it
// was entered, and isn't checked again.
export mutation restore(
  supervisor: Supervisor,
  edit db: State,
  edit tx: Tx,
  id: Int,
  item_id: Text,
  position: Int,
  is_separate: Bool = false,
  _action_id: ActionId = "",
) -> Line {
  claim if succeeds {
    was = access.ledger_of(old db, (id, item_id))
    is_reply_for(result, old db, db, (id, item_id))
      and was.entries.get(position) is not none
      and access.ledger_of(db, (id, item_id)).has_restored(was, position, stamp_of(old tx))
  }

  claim if succeeds and not is_separate {
    was = access.ledger_of(old db, (id, item_id))
    was.entries.get(position) is some(restored) and looks_like_none(restored, was.entries)
  }

  // No other table changes, so a paste that was undone stays undone.
  claim identical(db, State { ..old db, ledgers: db.ledgers })
  claim if fails { identical(db, old db) }

  shop_zone = shop_clock.load(access.stocktake_to_change(db, id).zone)
  var kept = access.ledger_of(db, (id, item_id))
  entry = kept.entries.get(position) else fail calls.not_found("There's no such entry.")
  if entry.fact is not :moved(_) { fail calls.invalid("Only a movement can be restored.") }
  if entry.struck is none {
    fail calls.invalid("That movement isn't struck out. Someone may have restored it already.")
  }

  if till.version_of(entry, kept, shop_zone) is some(other) {
    fail calls.invalid(
      "That would be applied twice, as another paste has {describe(other, shop_zone)}. If that one is wrong, strike it out first."
    )
  }

  if not is_separate and lookalike_of(entry, kept) is some(other) {
    fail calls.invalid("That looks like one that's already logged: {describe(other, shop_zone)}.")
      .with_code(stock.looks_logged)
  }

  kept.restore(position, stamp_of(tx))
  db.ledgers.put((id, item_id), kept)
  results.line(db, User.of_staff(supervisor), (id, item_id))
}

spec fn looks_like_none(restored: Entry, others: [Entry]) -> Bool {
  :moved(movement) = restored.fact else return false
  every entry in others {
    if entry.struck is none and entry.fact is :moved(other) {
      if restored.paste is none {
        not other.looks_like(movement)
          and (entry.paste is none or not lookalikes.resembles(movement, other))
      } else {
        entry.paste is not none or not lookalikes.resembles(other, movement)
      }
    }
  }
}

fn lookalike_of(struck: Entry, kept: Ledger) -> Movement? {
  :moved(movement) = struck.fact else return none
  if struck.paste is none { return lookalikes.of_typed(movement, kept) }
  if lookalikes.of_till(movement, kept) is some(other) { return other }
  till.shifted_copy_of(struck, kept)
}

fn describe(movement: Movement, shop_zone: Zone) -> Text {
  day = shop_clock.time_at(movement.minute, shop_zone).date
  reference = if movement.reference.is_blank() { "" } else { " ({movement.reference})" }
  "{paste_plan.describe(movement, shop_zone)} on {day}{reference}"
}

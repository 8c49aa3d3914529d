// Bringing back a movement that was struck out.
import calls
import zone { Zone }
import server/backend { Tx, User }
import ../share/action_id { ActionId }
import ../share/stock
import ../share/stock { Movement }
import ./access
import ./entries { is_reply_for }
import ./ledger { Entry, Ledger }
import ./lookalikes
import ./results
import ./results { Line }
import ./roles { Supervisor }
import ./shop_clock
import ./state { State, stamp_of }
import ./till
import ./till { Fingerprint, fingerprint_of, key_of }
import ./wording { describe_in_full }

// Someone may have entered the movement again since it was struck out. So one that looks like
// another is refused until the supervisor says that it `is_separate`. Its time was checked when it
// was entered, and isn't checked again.
export mutation restore(
  supervisor: Supervisor,
  edit db: State,
  edit tx: Tx,
  id: Int,
  item_id: Text,
  position: Int,
  is_separate: Bool = false,
  _action_id: ActionId = "",
) -> Line {
  claim if succeeds {
    was = access.ledger_of(old db, (id, item_id))
    is_reply_for(result, old db, db, (id, item_id))
      and was.entries.get(position) is not none
      and access.ledger_of(db, (id, item_id)).has_restored(was, position, stamp_of(old tx))
  }

  claim if succeeds and not is_separate {
    was = access.ledger_of(old db, (id, item_id))
    was.entries.get(position) is some(restored) and looks_like_none(restored, was.entries)
  }

  // No other table changes, so a paste that was undone stays undone.
  claim identical(db, State { ..old db, ledgers: db.ledgers })
  claim if fails { identical(db, old db) }

  shop_zone = shop_clock.load(access.stocktake_to_change(db, id).zone)
  var kept = access.ledger_of(db, (id, item_id))
  entry = kept.entries.get(position) else fail calls.not_found("There's no such entry.")
  if entry.fact is not :moved(_) { fail calls.invalid("Only a movement can be restored.") }
  if entry.struck is none {
    fail calls.invalid("That movement isn't struck out. Someone may have restored it already.")
  }

  match obstacle_to(entry, kept, shop_zone, is_separate) {
    some(:other_version(other)) => fail calls.invalid(
      "That would be applied twice, as another paste has {describe_in_full(other, shop_zone)}. If that one is wrong, strike it out first."
    )
    some(:lookalike(other)) => fail calls.invalid(
      "That looks like one that's already logged: {describe_in_full(other, shop_zone)}."
    ).with_code(stock.looks_logged)
    none => {}
  }

  kept.restore(position, stamp_of(tx))
  db.ledgers.put((id, item_id), kept)
  results.line(db, User.of_staff(supervisor), (id, item_id))
}

spec fn looks_like_none(restored: Entry, others: [Entry]) -> Bool {
  :moved(movement) = restored.fact else return false
  every entry in others {
    if entry.struck is none and entry.fact is :moved(other) {
      if restored.paste is none {
        not other.looks_like(movement)
          and (entry.paste is none or not lookalikes.resembles(movement, other))
      } else {
        entry.paste is not none or not lookalikes.resembles(other, movement)
      }
    }
  }
}

// ## Whether it has been entered again

// A movement that stands in the way. Another version of a till movement has to be struck out
// first, but a lookalike only needs the supervisor to say that it's separate.
type Obstacle = other_version(Movement) | lookalike(Movement)

fn obstacle_to(struck: Entry, kept: Ledger, shop_zone: Zone, is_separate: Bool) -> Obstacle? {
  claim if result is not some(:other_version(_)) {
    till.restores_no_duplicate(struck, kept.entries)
  }

  claim if result is some(:other_version(other)) {
    struck.till_movement() is some(movement)
      and key_of(other).by_day(shop_zone) == key_of(movement).by_day(shop_zone)
      and kept.entries.any(entry => entry.standing_till() == other)
  }

  :moved(movement) = struck.fact else return none
  if struck.paste is none {
    return if is_separate { none } else { :lookalike(try lookalikes.of_typed(movement, kept)) }
  }

  // A till movement is refused if its receipt stands on the same day.
  own = fingerprint_of(movement)
  (own_day, rivals) = (own.key.by_day(shop_zone), rivals_of(own, struck.paste, kept))
  if rivals.first_where(other => key_of(other).by_day(shop_zone) == own_day) is some(other) {
    return :other_version(other)
  }

  // It's questioned if it may have been typed, or pasted again under a corrected zone.
  if is_separate { return none }
  if lookalikes.of_till(movement, kept) is some(typed) { return :lookalike(typed) }
  :lookalike(try rivals.first_where(other => fingerprint_of(other).may_be_same_row(own)))
}

// The till movements that stand with the same kind and receipt as `own`. A receipt can run over
// several minutes, so another minute's is no rival if the paste that added either of them had both.
fn rivals_of(own: Fingerprint, own_paste: Int?, kept: Ledger) -> List<Movement> {
  known = paste_contents(kept)
  kept.entries.filter_map(entry => {
    movement = try entry.standing_till()
    other = fingerprint_of(movement)
    if other.key.kind != own.key.kind or other.key.receipt != own.key.receipt { return none }
    came_together = known.has(InPaste { paste: own_paste, fingerprint: other })
      or known.has(InPaste { paste: entry.paste, fingerprint: own })
    if other.key.minute == own.key.minute or not came_together { movement } else { none }
  })
}

// A movement that a paste had, whether it added that or found it already there.
data InPaste { paste: Int?, fingerprint: Fingerprint }

fn paste_contents(kept: Ledger) -> Set<InPaste> {
  var known = Set<InPaste>()
  for entry in kept.entries {
    if entry.till_movement() is some(added) {
      known.add(InPaste { paste: entry.paste, fingerprint: fingerprint_of(added) })
    }
  }

  for overlap in kept.overlaps {
    known.add(InPaste { paste: overlap.paste, fingerprint: fingerprint_of(overlap.movement) })
  }

  known
}

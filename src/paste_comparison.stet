// Compares one item's movements in a paste with those of earlier pastes. A movement that's in the
// paste may be *already there* in the ledger. One that stands in the ledger may be *missing* from
// the paste, which is only a problem if the paste has what may be another version of it.
part paste_comparison_spec

import zone { Zone }
import ../share/stock { Movement }
import ./ledger { Entry }
import ./till
import ./till { DayKey, Fingerprint, Pasted, Tally, fingerprint_of, key_of }

// The till has changed its story about a receipt, or the earlier one may be the same row.
pub data Conflict { pasted: Pasted, earlier: Movement }

// The paste's movements that aren't already there.
pub fn new_movements(tally: Tally, entries: [Entry], shop_zone: Zone) -> List<Movement> {
  claim fails == any key, pasted in tally.by_key {
    not is_there(pasted.movement, entries)
      and (is_one_missing_on(key.by_day(shop_zone), tally, entries, shop_zone)
        or is_restored_copy_missing(pasted.movement, tally, entries))
  }

  // Nobody is told to strike out a sale that their own export has.
  claim if has_all_that_stand(tally, entries) { succeeds }
  claim if succeeds { are_just_the_new(result, tally, entries) }
  claim if succeeds { till.adds_no_duplicate(result, entries) }

  (there, missing) = (already_there(entries), missing_by_day(tally, entries, shop_zone))
  restored = missing_and_restored(tally, entries)
  var fresh = List<Movement>()
  for key, pasted in tally.by_key {
    invariant every movement in fresh { not _rest.has(key_of(movement)) }
    invariant every movement in fresh { not is_there(movement, entries) }
    invariant till.adds_no_duplicate(fresh, entries)

    own = Fingerprint { key, quantity: pasted.movement.quantity }
    if there.has(own) { continue }
    if missing.get(key.by_day(shop_zone)) is some(earlier) { fail Conflict { pasted, earlier } }
    if restored.first_where(it => it.fingerprint.may_be_same_row(own)) is some(found) {
      fail Conflict { pasted, earlier: found.movement }
    }

    fresh.push(pasted.movement)
  }

  fresh
}

// A movement that was struck out singly is still there, so that the next export doesn't bring it
// back. One that an undo struck out isn't, so that its paste can be made again.
fn already_there(entries: [Entry]) -> Set<Fingerprint> {
  claim every movement: Movement {
    result.has(fingerprint_of(movement)) == is_there(movement, entries)
  }

  var there = Set<Fingerprint>()
  for entry in entries {
    earlier = entry.till_movement() else continue

    // No saved entry is undone without being struck out, but its type doesn't say so. Testing both
    // is what proves, of any entries at all, that one which stands is never added again.
    is_struck_by_undo = entry.struck is not none and entry.is_undone
    if not is_struck_by_undo { there.add(fingerprint_of(earlier)) }
  }

  there
}

fn is_missing(earlier: Movement, from: Tally) -> Bool {
  from.by_key.get(key_of(earlier))?.movement.quantity != earlier.quantity
}

fn missing_by_day(tally: Tally, entries: [Entry], shop_zone: Zone) -> Map<DayKey, Movement> {
  claim every day_key: DayKey {
    result.has(day_key) == is_one_missing_on(day_key, tally, entries, shop_zone)
  }

  var missing = Map<DayKey, Movement>()
  for entry in entries {
    if entry.standing_till() is some(earlier) and is_missing(earlier, from: tally) {
      missing[key_of(earlier).by_day(shop_zone)] = earlier
    }
  }

  missing
}

// Its fingerprint is worked out once, and then compared with each new movement's.
data Restored { movement: Movement, fingerprint: Fingerprint }

// The zone can't be corrected under a till movement that stands, so only one that's been restored
// can read differently from its row.
fn missing_and_restored(tally: Tally, entries: [Entry]) -> List<Restored> {
  claim every movement: Movement {
    result.any(it => it.fingerprint.may_be_same_row(fingerprint_of(movement)))
      == is_restored_copy_missing(movement, tally, entries)
  }

  entries.filter_map(entry => {
    movement = try entry.standing_till()
    if entry.restorings.is_empty() or not is_missing(movement, from: tally) { return none }
    Restored { movement, fingerprint: fingerprint_of(movement) }
  })
}

// Those that were already there, with the kind and receipt of a new one. Only these can matter to
// a restoring, so the rest of what exports repeat isn't saved.
pub fn overlapping(tally: Tally, fresh: [Movement]) -> List<Movement> {
  added = Set.of(fresh.map(key_of))
  receipts = Set.of(fresh.map(key_of).map(key => (key.kind, key.receipt)))
  var found = List<Movement>()
  for key, pasted in tally.by_key {
    if receipts.has((key.kind, key.receipt)) and not added.has(key) { found.push(pasted.movement) }
  }

  found
}

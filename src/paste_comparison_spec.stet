// The rules for comparing pastes, worded from the entries themselves. Only claims use this.
part of paste_comparison

// `fresh` has just those of the paste's movements that aren't already there.
pub spec fn are_just_the_new(fresh: [Movement], tally: Tally, entries: [Entry]) -> Bool {
  (every _, pasted in tally.by_key {
    is_there(pasted.movement, entries) or fresh.has(pasted.movement)
  })
    and every movement in fresh {
      tally.by_key.get(key_of(movement))?.movement == movement and not is_there(movement, entries)
    }
}

spec fn has_all_that_stand(tally: Tally, entries: [Entry]) -> Bool {
  every entry in entries {
    if entry.standing_till() is some(earlier) {
      tally.quantity_at(key_of(earlier)) == earlier.quantity
    }
  }
}

spec fn is_there(movement: Movement, entries: [Entry]) -> Bool {
  any entry in entries {
    entry.till_movement() is some(earlier)
      and (entry.struck is none or not entry.is_undone)
      and key_of(earlier) == key_of(movement)
      and earlier.quantity == movement.quantity
  }
}

// A till movement stands with that kind, receipt and day, and the paste doesn't have it.
spec fn is_one_missing_on(
  day_key: DayKey,
  tally: Tally,
  entries: [Entry],
  shop_zone: Zone,
) -> Bool {
  any entry in entries {
    entry.standing_till() is some(earlier)
      and key_of(earlier).by_day(shop_zone) == day_key
      and tally.quantity_at(key_of(earlier)) != earlier.quantity
  }
}

// A restored till movement stands under 24 hours from it, with its kind, receipt and quantity, and
// the paste doesn't have that one.
spec fn is_restored_copy_missing(movement: Movement, tally: Tally, entries: [Entry]) -> Bool {
  any entry in entries {
    entry.standing_till() is some(earlier)
      and entry.restorings.size > 0
      and earlier.kind == movement.kind
      and key_of(earlier).receipt == key_of(movement).receipt
      and earlier.quantity == movement.quantity
      and movement.minute - 1440 < earlier.minute < movement.minute + 1440
      and tally.quantity_at(key_of(earlier)) != earlier.quantity
  }
}

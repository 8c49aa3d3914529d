// The rules about till movements, worded from the entries themselves. Only claims use this.
part of till

spec fn Tally.quantity_at(self, key: Key) -> Int {
  if @by_key.get(key) is some(pasted) { pasted.movement.quantity } else { 0 }
}

pub spec fn Tally.is_over_by(self, now: Minute) -> Bool {
  every key, _ in @by_key { key.minute <= now }
}

// No two till movements that stand have the same kind, receipt and minute.
pub spec fn has_none_twice(entries: [Entry]) -> Bool {
  every later in 0..entries.size {
    every earlier in 0..later {
      if entries[later].standing_till() is some(movement) {
        not stands_for(entries[earlier], movement)
      }
    }
  }
}

// The movements repeat neither each other nor a till movement that stands.
pub spec fn repeat_nothing(movements: [Movement], entries: [Entry]) -> Bool {
  (every later in 0..movements.size {
    every earlier in 0..later { key_of(movements[earlier]) != key_of(movements[later]) }
  })
    and every movement in movements {
      every entry in entries { not stands_for(entry, movement) }
    }
}

// If it's from the till, nothing with its kind, receipt and minute stands.
pub spec fn restores_no_duplicate(struck: Entry, entries: [Entry]) -> Bool {
  movement = struck.till_movement() else return true
  every entry in entries { not stands_for(entry, movement) }
}

spec fn stands_for(entry: Entry, movement: Movement) -> Bool {
  entry.standing_till() is some(earlier) and key_of(earlier) == key_of(movement)
}

// `fresh` has just those of its movements that aren't already there.
pub spec fn Tally.comes_to(self, fresh: [Movement], entries: [Entry]) -> Bool {
  (every _, pasted in @by_key {
    is_there(pasted.movement, entries) or fresh.has(pasted.movement)
  })
    and every movement in fresh {
      @by_key.get(key_of(movement))?.movement == movement and not is_there(movement, entries)
    }
}

spec fn Tally.has_all_that_stand(self, entries: [Entry]) -> Bool {
  every entry in entries {
    if entry.standing_till() is some(earlier) { @quantity_at(key_of(earlier)) == earlier.quantity }
  }
}

spec fn is_there(movement: Movement, entries: [Entry]) -> Bool {
  any entry in entries {
    entry.till_movement() is some(earlier)
      and (entry.struck is none or not entry.is_undone)
      and key_of(earlier) == key_of(movement)
      and earlier.quantity == movement.quantity
  }
}

// A till movement stands with that kind, receipt and day, and the paste doesn't have it.
spec fn Tally.omits_one_on(self, day_key: DayKey, entries: [Entry], shop_zone: Zone) -> Bool {
  any entry in entries {
    entry.standing_till() is some(earlier)
      and key_of(earlier).by_day(shop_zone) == day_key
      and @quantity_at(key_of(earlier)) != earlier.quantity
  }
}

// A restored till movement stands under 24 hours from it, with its kind, receipt and quantity, and
// the paste doesn't have that one.
spec fn Tally.omits_restored_copy_of(self, movement: Movement, entries: [Entry]) -> Bool {
  any entry in entries {
    entry.standing_till() is some(earlier)
      and entry.restorings.size > 0
      and earlier.kind == movement.kind
      and key_of(earlier).receipt == key_of(movement).receipt
      and earlier.quantity == movement.quantity
      and movement.minute - 1440 < earlier.minute < movement.minute + 1440
      and @quantity_at(key_of(earlier)) != earlier.quantity
  }
}

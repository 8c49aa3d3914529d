// The rules about till movements, worded from the entries themselves. Only claims use this.
part of till

pub spec fn Tally.quantity_at(self, key: Key) -> Int {
  if @by_key.get(key) is some(pasted) { pasted.movement.quantity } else { 0 }
}

pub spec fn Tally.is_over_by(self, now: Minute) -> Bool {
  every key, _ in @by_key { key.minute <= now }
}

// No two till movements that stand have the same kind, receipt and minute.
pub spec fn has_none_twice(entries: [Entry]) -> Bool {
  every later in 0..entries.size {
    every earlier in 0..later {
      if entries[later].standing_till() is some(movement) {
        not stands_for(entries[earlier], movement)
      }
    }
  }
}

// The movements repeat neither each other nor a till movement that stands.
pub spec fn adds_no_duplicate(movements: [Movement], entries: [Entry]) -> Bool {
  (every later in 0..movements.size {
    every earlier in 0..later { key_of(movements[earlier]) != key_of(movements[later]) }
  })
    and every movement in movements {
      every entry in entries { not stands_for(entry, movement) }
    }
}

// If it's from the till, nothing with its kind, receipt and minute stands.
pub spec fn restores_no_duplicate(struck: Entry, entries: [Entry]) -> Bool {
  movement = struck.till_movement() else return true
  every entry in entries { not stands_for(entry, movement) }
}

spec fn stands_for(entry: Entry, movement: Movement) -> Bool {
  entry.standing_till() is some(earlier) and key_of(earlier) == key_of(movement)
}

// Till movements, and how they're told apart. Everything here is about one item.
part till_spec

import text_search
import time
import unicode
import zone { Zone }
import ../share/minutes
import ../share/minutes { Minute }
import ../share/stock { Kind, Moved, Movement }
import ./ledger { Entry }

// Rows that have the same key are parts of one till movement.
pub data Key { kind: Kind, receipt: Text, minute: Minute }

pub fn key_of(movement: Movement) -> Key {
  Key { kind: movement.kind, receipt: receipt_key(movement.reference), minute: movement.minute }
}

// Two receipts have the same key if they'd match as references, so one can be looked up among
// thousands.
pub fn receipt_key(receipt: Str) -> Text {
  var key = ""
  for letter in receipt.trim().chars {
    small = unicode.lower_char(unicode.upper_char(letter))
    is_same = small == letter or text_search.equals_no_case("{letter}", "{small}")
    key.push_char(if is_same { small } else { letter })
  }

  key
}

// Some tills begin their receipts' numbers again each day.
pub data DayKey { kind: Kind, receipt: Text, day: time.Date }

pub fn Key.by_day(self, shop_zone: Zone) -> DayKey {
  DayKey { kind: @kind, receipt: @receipt, day: shop_zone.to_local(minutes.start_of(@minute)).date }
}

// Two till movements are equal if they have the same fingerprint.
pub data Fingerprint { key: Key, quantity: Int }

pub fn fingerprint_of(movement: Movement) -> Fingerprint {
  Fingerprint { key: key_of(movement), quantity: movement.quantity }
}

// A row that's pasted again under a corrected time zone has another minute, and can land on another
// day. But so can a till's next receipt with that number, so this is only a guess.
pub fn Fingerprint.may_be_same_row(self, other: Fingerprint) -> Bool {
  @key.kind == other.key.kind
    and @key.receipt == other.key.receipt
    and @quantity == other.quantity
    and (@key.minute - other.key.minute).abs() < 24 * 60
}

// `line` is that of the first of its rows.
pub data Pasted { line: Int, movement: Movement }

// An item's till movements in one paste.
pub type Tally { pub readonly by_key: Map<Key, Pasted> = Map() }
  claim every key, pasted in @by_key { key == key_of(pasted.movement) }

pub fn Tally.new() -> Tally { Tally {} }

// Returns false if the row would make its movement too large.
pub fn Tally.add(edit self, row: Pasted) -> Bool {
  spec own = key_of(row.movement)
  claim result == (old @quantity_at(own) + row.movement.quantity <= 999_999)
  claim if result {
    @quantity_at(own) == old @quantity_at(own) + row.movement.quantity
  }

  claim every other: Key {
    other == own or @by_key.get(other) == (old @by_key).get(other)
  }

  key = key_of(row.movement)
  var total = copy row
  if @by_key.get(key) is some(earlier) {
    quantity = Moved.of(earlier.movement.quantity + row.movement.quantity) else return false
    total = Pasted { line: earlier.line, movement: Movement { ..earlier.movement, quantity } }
  }

  @by_key[key] = total
  true
}

// ## Overlapping exports

// The till has changed its story about a receipt, or the earlier one may be the same row.
pub data Conflict { pasted: Pasted, earlier: Movement }

// Leaves out the movements that are already there.
pub fn Tally.new_to(self, entries: [Entry], shop_zone: Zone) -> List<Movement> {
  claim fails == any key, pasted in @by_key {
    not is_there(pasted.movement, entries)
      and (@omits_one_on(key.by_day(shop_zone), entries, shop_zone)
        or @omits_restored_copy_of(pasted.movement, entries))
  }

  // Nobody is told to strike out a sale that their own export has.
  claim if @has_all_that_stand(entries) { succeeds }
  claim if succeeds { @comes_to(result, entries) }
  claim if succeeds { repeat_nothing(result, entries) }

  (there, omitted) = (already_there(entries), @omitted_by_day(entries, shop_zone))
  restored = @omitted_restorings(entries)
  var fresh = List<Movement>()
  for key, pasted in @by_key {
    invariant every movement in fresh { not _rest.has(key_of(movement)) }
    invariant every movement in fresh { not is_there(movement, entries) }
    invariant repeat_nothing(fresh, entries)

    if there.has((key, pasted.movement.quantity)) { continue }
    if omitted.get(key.by_day(shop_zone)) is some(earlier) { fail Conflict { pasted, earlier } }
    if copy_among(restored, pasted.movement) is some(earlier) { fail Conflict { pasted, earlier } }
    fresh.push(pasted.movement)
  }

  fresh
}

fn already_there(entries: [Entry]) -> Set<(Key, Int)> {
  claim every movement: Movement {
    result.has((key_of(movement), movement.quantity)) == is_there(movement, entries)
  }

  var there = Set<(Key, Int)>()
  for entry in entries {
    if entry.till_movement() is some(earlier) and (entry.struck is none or not entry.is_undone) {
      there.add((key_of(earlier), earlier.quantity))
    }
  }

  there
}

// One that stands is no obstacle to a paste that has it too.
fn Tally.has(self, movement: Movement) -> Bool {
  @by_key.get(key_of(movement))?.movement.quantity == movement.quantity
}

fn Tally.omitted_by_day(self, entries: [Entry], shop_zone: Zone) -> Map<DayKey, Movement> {
  claim every day_key: DayKey {
    result.has(day_key) == @omits_one_on(day_key, entries, shop_zone)
  }

  var omitted = Map<DayKey, Movement>()
  for entry in entries {
    if entry.standing_till() is some(earlier) and not @has(earlier) {
      omitted[key_of(earlier).by_day(shop_zone)] = earlier
    }
  }

  omitted
}

// The zone can't be corrected under a till movement that stands, so only one that's been restored
// can read differently from its row.
fn Tally.omitted_restorings(self, entries: [Entry]) -> List<(Key, Movement)> {
  claim every movement: Movement {
    (copy_among(result, movement) is not none) == @omits_restored_copy_of(movement, entries)
  }

  entries.filter_map(entry => {
    earlier = try entry.standing_till()
    if entry.restorings.is_empty() or @has(earlier) { none } else { (key_of(earlier), earlier) }
  })
}

// A row that's pasted again under a corrected time zone can land on another day. But so can a
// till's next receipt with that number, so this is only a guess.
fn copy_among(others: [(Key, Movement)], movement: Movement) -> Movement? {
  own = key_of(movement)
  found = try others.first_where(
    ((key, other)) => key.kind == own.kind
      and key.receipt == own.receipt
      and other.quantity == movement.quantity
      and (key.minute - own.minute).abs() < 24 * 60
  )

  found.1
}

// Those that were already there, with the kind and receipt of a new one. Only these can matter to
// a restoring, so the rest of what exports repeat isn't saved.
pub fn Tally.overlapping(self, fresh: [Movement]) -> List<Movement> {
  added = Set.of(fresh.map(key_of))
  receipts = Set.of(fresh.map(key_of).map(key => (key.kind, key.receipt)))
  var found = List<Movement>()
  for key, pasted in @by_key {
    if receipts.has((key.kind, key.receipt)) and not added.has(key) { found.push(pasted.movement) }
  }

  found
}

// How till movements are told apart, and how rows add up to one. Everything here is about one item.
part till_spec

import text_search
import time
import unicode
import zone { Zone }
import ../share/minutes { Minute }
import ../share/stock { Kind, Moved, Movement }
import ./ledger { Entry }
import ./shop_clock

// Rows that have the same key are parts of one till movement.
pub data Key { kind: Kind, receipt: Text, minute: Minute }

pub fn key_of(movement: Movement) -> Key {
  Key { kind: movement.kind, receipt: receipt_key(movement.reference), minute: movement.minute }
}

// Two receipts have the same key if they'd match as references, so one can be looked up among
// thousands.
pub fn receipt_key(receipt: Str) -> Text {
  var key = ""
  for letter in receipt.trim().chars {
    small = unicode.lower_char(unicode.upper_char(letter))
    is_same = small == letter or text_search.equals_no_case("{letter}", "{small}")
    key.push_char(if is_same { small } else { letter })
  }

  key
}

// Some tills begin their receipts' numbers again each day.
pub data DayKey { kind: Kind, receipt: Text, day: time.Date }

pub fn Key.by_day(self, shop_zone: Zone) -> DayKey {
  DayKey { kind: @kind, receipt: @receipt, day: shop_clock.day_at(@minute, shop_zone) }
}

// Two till movements are equal if they have the same fingerprint.
pub data Fingerprint { key: Key, quantity: Int }

pub fn fingerprint_of(movement: Movement) -> Fingerprint {
  Fingerprint { key: key_of(movement), quantity: movement.quantity }
}

// A row that's pasted again under a corrected time zone has another minute, and can land on another
// day. But so can a till's next receipt with that number, so this is only a guess.
pub fn Fingerprint.may_be_same_row(self, other: Fingerprint) -> Bool {
  @key.kind == other.key.kind
    and @key.receipt == other.key.receipt
    and @quantity == other.quantity
    and (@key.minute - other.key.minute).abs() < 24 * 60
}

// ## Adding rows up

// `line` is that of the first of its rows.
pub data Pasted { line: Int, movement: Movement }

// An item's till movements in one paste.
pub type Tally { pub readonly by_key: Map<Key, Pasted> = Map() }
  claim every key, pasted in @by_key { key == key_of(pasted.movement) }

pub fn Tally.new() -> Tally { Tally {} }

// Returns false if the row would make its movement too large.
pub fn Tally.add(edit self, row: Pasted) -> Bool {
  spec own = key_of(row.movement)
  claim result == (old @quantity_at(own) + row.movement.quantity <= 999_999)
  claim if result {
    @quantity_at(own) == old @quantity_at(own) + row.movement.quantity
  }

  claim every other: Key {
    other == own or @by_key.get(other) == (old @by_key).get(other)
  }

  key = key_of(row.movement)
  var total = copy row
  if @by_key.get(key) is some(earlier) {
    quantity = Moved.of(earlier.movement.quantity + row.movement.quantity) else return false
    total = Pasted { line: earlier.line, movement: Movement { ..earlier.movement, quantity } }
  }

  @by_key[key] = total
  true
}

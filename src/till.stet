// Till movements, and how they're told apart. Everything here is about one item.
import text_search
import unicode
import ../share/minutes { Minute }
import ../share/stock { Kind, Moved, Movement }

// Rows that have the same key are parts of one till movement.
pub data Key { kind: Kind, receipt: Text, minute: Minute }

pub fn key_of(movement: Movement) -> Key {
  Key { kind: movement.kind, receipt: receipt_key(movement.reference), minute: movement.minute }
}

// Two receipts have the same key if they'd match as references, so one can be looked up among
// thousands.
fn receipt_key(receipt: Str) -> Text {
  var key = ""
  for letter in receipt.trim().chars {
    small = unicode.lower_char(unicode.upper_char(letter))
    is_same = small == letter or text_search.equals_no_case("{letter}", "{small}")
    key.push_char(if is_same { small } else { letter })
  }

  key
}

// `line` is that of the first of its rows.
pub data Pasted { line: Int, movement: Movement }

// An item's till movements in one paste.
pub type Tally { pub readonly by_key: Map<Key, Pasted> = Map() }
  claim every key, pasted in @by_key { key == key_of(pasted.movement) }

pub fn Tally.new() -> Tally { Tally {} }

// Returns false if the row would make its movement too large.
pub fn Tally.add(edit self, row: Pasted) -> Bool {
  key = key_of(row.movement)
  var total = copy row
  if @by_key.get(key) is some(earlier) {
    quantity = Moved.of(earlier.movement.quantity + row.movement.quantity) else return false
    total = Pasted { line: earlier.line, movement: Movement { ..earlier.movement, quantity } }
  }

  @by_key[key] = total
  true
}

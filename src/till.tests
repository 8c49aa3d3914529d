import ../share/stock { Reference }
import ./ledger { Stamp }

pub fn sold(receipt: Reference, quantity: Moved, minute: Minute) -> Movement {
  Movement { kind: :sale, quantity, minute, reference: receipt }
}

fn expect_to_match_as_references(one: Reference, other: Reference) {
  (first, second) = (sold(one, 1, 0), sold(other, 2, 0))
  expect (key_of(first) == key_of(second)) == first.looks_like(second)
}

test "receipts are compared as references are" {
  receipts: List<Reference> = [
    "R1",
    " r1\t",
    "R 1",
    "R01",
    "É",
    "é",
    "e",
    "e\u{301}",
    "ß",
    "SS",
    "I",
    "i",
    "İ",
    "ı",
  ]
  for one in receipts {
    for other in receipts { expect_to_match_as_references(one, other) }
  }

  for pair in unicode.case_pairs().chunks(2) {
    expect_to_match_as_references("{Char(pair[0])}", "{Char(pair[1])}")
  }
}

pub const by_sue = Stamp { user_id: "sue", minute: 5000 }

pub fn typed(movement: Movement) -> Entry { Entry { fact: :moved(movement), made: by_sue } }
pub fn from_till(movement: Movement) -> Entry { Entry { ..typed(movement), paste: 1 } }

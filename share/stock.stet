// The two things that staff record: what's on the shelf, and what comes and goes.
import text_search
import ./minutes { Minute }

// The upper limits stop a barcode that's scanned into the wrong field.
pub type Counted = Int where 0 <= it <= 999_999, "Enter a whole number from 0 to 999,999."
pub type Moved = Int where 1 <= it <= 999_999, "Enter a whole number from 1 to 999,999."

// The number on a receipt or a delivery note. It may be empty.
pub type Reference = Text where it.char_count() <= 60, "Keep the reference to 60 characters."

pub data Count { quantity: Counted, minute: Minute }

pub table Kind | label: Str | adds_stock: Bool {
  sale         | "Sale"     | false
  delivery     | "Delivery" | true
  refund       | "Return"   | true
  waste        | "Waste"    | false
}

pub data Movement { kind: Kind, quantity: Moved, minute: Minute, reference: Reference = "" }

// What the movement did to the stock.
pub fn Movement.change(self) -> Int {
  claim if @kind is :sale | :waste { result == -@quantity } else { result == @quantity }

  if @kind.adds_stock { @quantity } else { -@quantity }
}

// The code of the refusal that a movement gets if it `looks_like` one that's been logged.
pub const looks_logged = "looks_logged"

// How many minutes apart two notes of one movement may be. A delivery takes a while to put away.
table Kind.repeat_window(self) -> Int {
  :delivery                  => 60
  :sale or :refund or :waste => 0
}

// References settle it if both have one, since two people seldom note just the same time.
pub fn Movement.looks_like(self, other: Movement) -> Bool {
  spec lacks_reference = @reference.is_blank() or other.reference.is_blank()
  spec is_alike = @kind == other.kind and @quantity == other.quantity

  // One delivery that's noted twice in an hour is noticed, whichever note is entered first.
  claim if lacks_reference and @kind is :delivery {
    result == (is_alike and other.minute - 60 <= @minute <= other.minute + 60)
  }

  // A till that sells the same thing every minute isn't held up.
  claim if lacks_reference and @kind is not :delivery {
    result == (is_alike and @minute == other.minute)
  }

  if @kind != other.kind { return false }
  if @reference.is_blank() or other.reference.is_blank() {
    @quantity == other.quantity and (@minute - other.minute).abs() <= @kind.repeat_window()
  } else {
    text_search.equals_no_case(@reference.trim(), other.reference.trim())
  }
}

// How the server's refusals name a movement.
import zone { Zone }
import ../share/stock { Movement }
import ./shop_clock { clock_text, day_at }

// This is like "a sale of 2 at 09:10".
pub fn describe(movement: Movement, shop_zone: Zone) -> Text {
  (kind, quantity) = (movement.kind.label.lower_ascii(), movement.quantity.with_commas())
  "a {kind} of {quantity} at {clock_text(movement.minute, shop_zone)}"
}

// This is like "a sale of 2 at 09:10 on 2027-03-01 (R1)".
pub fn describe_in_full(movement: Movement, shop_zone: Zone) -> Text {
  reference = if movement.reference.is_blank() { "" } else { " ({movement.reference})" }
  "{describe(movement, shop_zone)} on {day_at(movement.minute, shop_zone)}{reference}"
}

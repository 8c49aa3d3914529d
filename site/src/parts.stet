// Small pieces that several screens draw.
import icons { Icon }
import text_search
import ../../share/status { Status }
import ../../share/stock { Movement }
import ../../src/account
import ../../src/results { Line }
import ./times

pub view StatusBadge(status: Status) { <span class="badge {status.tone}">{status.label}</span> }

pub view NothingOpen() {
  live is_supervisor = Server.account.is_supervisor()

  <div class="empty">
    <Icon name={icons.clipboard_clock}/>
    <h1>"No stock count is open"</h1>
    if @is_supervisor == true {
      <p>"Name an official moment, list the items, and let people count when they can."</p>
      <a class="button primary" href="/counts">"Open a stock count"</a>
    } else {
      <p>"It will appear here as soon as a supervisor opens one."</p>
    }
  </div>
}

// Numbers have a true minus sign, which is as wide as a plus.
pub fn amount(quantity: Int) -> Text { quantity.with_commas().replace("-", "−") }

pub fn signed(quantity: Int) -> Text {
  if quantity > 0 { "+{amount(quantity)}" } else { amount(quantity) }
}

pub fn movement_name(movement: Movement) -> Text {
  "{movement.kind.label} of {amount(movement.quantity)}"
}

// A whole code, such as a scanner types, finds only its own item. A whole name comes first.
pub fn found_by(search: Str, lines: [Line]) -> List<Line> {
  if search.is_blank() { return lines }
  scanned = lines.filter(line => text_search.equals_no_case(line.code.trim(), search.trim()))
  if not scanned.is_empty() { return scanned }
  words = search.split(' ').list()
  lines
    .filter(
      line => words.all(word => text_search.contains("{line.name} {line.code} {line.area}", word))
    )
    .sorted_by(line => not text_search.equals_no_case(line.name.trim(), search.trim()))
}

// Says how near the count came to a movement, if that's within the margin.
pub fn closeness(line: Line) -> Text? {
  (movement, count) = (try line.close_call, try line.count)
  gap = movement.minute - count.minute
  if gap == 0 {
    return "{movement_name(movement)} in the same minute as the count"
  }

  side = if gap < 0 { "before" } else { "after" }
  "{movement_name(movement)} just {times.span(gap.abs())} {side} the count"
}

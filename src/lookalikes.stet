// Guesses whether a typed movement and another of the same item are one and the same. Someone is
// then asked, so a wrong guess refuses nothing for good. Two typed movements are compared by
// `Movement.looks_like`, in share/stock.stet, and a typed one with the till's by `resembles`.
import ../share/stock { Kind, Movement }
import ./ledger { Entry, Ledger }
import ./till { receipt_key }

// How many minutes out a time that's noted by hand may be.
const leeway = 10

pub fn resembles(typed: Movement, till: Movement) -> Bool {
  claim if typed.reference.is_blank() {
    result == (typed.kind == till.kind and till.minute - 10 <= typed.minute <= till.minute + 10)
  }

  if typed.kind != till.kind { return false }
  if typed.reference.is_blank() {
    (typed.minute - till.minute).abs() <= leeway
  } else {
    receipt_key(typed.reference) == receipt_key(till.reference)
  }
}

// ## One movement that's logged or restored

// A movement that stands, whether typed or the till's, and looks like this typed one. `looks_like`
// is the stricter test, so what it finds comes first.
pub fn of_typed(typed: Movement, kept: Ledger) -> Movement? {
  if kept.movements().first_where(other => other.looks_like(typed)) is some(other) { return other }
  found = try kept.entries.first_where(
    entry => entry.standing_till() is some(other) and resembles(typed, other)
  )

  found.standing_till()
}

// A typed movement that stands, and looks like this one of the till's.
pub fn of_till(till: Movement, kept: Ledger) -> Movement? {
  typed = kept.entries.filter_map(entry => entry.standing_typed())
  copy typed.first_where(other => resembles(other, till))
}

// ## All of a paste's new movements at once

// The typed movement at `position` in its ledger, and a till movement that it resembles.
pub data Pair { position: Int, typed: Movement, till: Movement }

pub fn of_paste(fresh: [Movement], entries: [Entry]) -> List<Pair> {
  claim every position, entry in entries {
    if resembles_any(entry, fresh) { result.any(it => it.position == position) }
  }

  claim every it in result {
    entries.get(it.position) is some(entry)
      and entry.standing_typed() == it.typed
      and fresh.has(it.till)
      and resembles(it.typed, it.till)
  }

  finder = Finder(fresh)
  var found = List<Pair>()
  for position, entry in entries {
    typed = entry.standing_typed() else continue
    till = finder.resembled_by(typed) else continue
    found.push(Pair { position, typed, till })
  }

  found
}

pub spec fn resembles_any(entry: Entry, fresh: [Movement]) -> Bool {
  entry.standing_typed() is some(typed) and any till in fresh { resembles(typed, till) }
}

// A best seller has too many movements to compare each typed one with each of the till's.
type Finder { by_receipt: Map<(Kind, Text), Movement>, by_minute: Map<(Kind, Int), Movement> }

fn Finder.new(movements: [Movement]) -> Finder {
  Finder {
    by_receipt: Map.of(movements, it => ((it.kind, receipt_key(it.reference)), it)),
    by_minute: Map.of(movements, it => ((it.kind, Int(it.minute)), it)),
  }
}

// With no reference to go by, this finds the nearest.
fn Finder.resembled_by(self, typed: Movement) -> Movement? {
  if not typed.reference.is_blank() {
    return copy @by_receipt.get((typed.kind, receipt_key(typed.reference)))
  }

  for gap in 0..=leeway {
    if @by_minute.get((typed.kind, typed.minute - gap)) is some(earlier) { return earlier }
    if @by_minute.get((typed.kind, typed.minute + gap)) is some(later) { return later }
  }

  none
}

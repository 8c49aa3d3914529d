// What a ledger's entries come to, worded from the entries themselves. Nothing calls this code.
part of ledger

// An item's result is its last count, with each movement that's in between and hasn't been struck
// out applied once. This is worded from the entries themselves, and shares no sum with the code.
pub proof fn each_movement_is_applied_once(ledger: Ledger, count: Count, figure: Int) {
  require ledger.last_count() is some((last, _)) and last == count
  require ledger.outcome() == :figure(figure)
  claim figure - count.quantity == ledger.entries.sum(
    entry => change_before(entry, ledger.moment) - change_before(entry, count.minute)
  )

  sums_agree(ledger.entries, count, ledger.moment)
}

proof fn sums_agree(entries: [Entry], count: Count, moment: Minute) {
  claim entries.sum(entry => change_before(entry, moment) - change_before(entry, count.minute))
    == entries.filter_map(standing_movement)
      .sum(it => rolling.change_before(it, moment) - rolling.change_before(it, count.minute))

  if entries.size > 0 { sums_agree(entries[..entries.size - 1], count, moment) }
}

spec fn change_before(entry: Entry, minute: Minute) -> Int {
  :moved(movement) = entry.fact else return 0
  if entry.struck is none and movement.minute < minute { movement.change() } else { 0 }
}

// It makes no difference whether the movement or the count was entered first.
pub proof fn the_same_minute_forces_a_recount(ledger: Ledger, count: Count, position: Int) {
  require ledger.last_count() is some((last, _)) and last == count
  require 0 <= position < ledger.entries.size and ledger.entries[position].struck is none
  require ledger.entries[position].fact is :moved(movement) and movement.minute == count.minute
  claim ledger.outcome() is :clash | :recount_asked
  claim ledger.review is not :accepted(_)
}

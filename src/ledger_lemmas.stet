// What a ledger's entries come to, worded from the entries themselves. Nothing calls this code.
part of ledger

spec fn Entry.stands_as(self, fact: Fact, made: Stamp) -> Bool {
  @fact == fact and @made == made and @struck is none
}

spec fn is_standing_count(entry: Entry) -> Bool {
  entry.struck is none and entry.fact is :counted(_)
}

spec fn Ledger.has_no_count_after(self, position: Int) -> Bool {
  every later, entry in @entries {
    if later > position { not is_standing_count(entry) }
  }
}

spec fn Ledger.has_no_request_after(self, position: Int) -> Bool {
  every later, entry in @entries {
    if later > position { entry.fact is not :recount_asked(_) }
  }
}

spec fn Ledger.has_counts_in_order(self) -> Bool {
  every later in 0..@entries.size {
    every earlier in 0..later { are_in_order(@entries[earlier], @entries[later]) }
  }
}

spec fn are_in_order(earlier: Entry, later: Entry) -> Bool {
  (:counted(first), :counted(second)) = (earlier.fact, later.fact) else return true
  earlier.struck is not none or later.struck is not none or first.minute <= second.minute
}

// No good count is left without a result. It's enough that it stands, that nobody has counted again
// or asked for that, and that nothing moved in its minute.
pub proof fn a_standing_count_has_a_result(
  ledger: Ledger,
  position: Int,
  count: Count,
  made: Stamp,
) {
  require ledger.entries.get(position) is some(standing)
    and standing.stands_as(:counted(count), made)
  require ledger.has_no_count_after(position) and ledger.has_no_request_after(position)
  require every entry in ledger.entries {
    if entry.struck is none and entry.fact is :moved(movement) { movement.minute != count.minute }
  }

  claim ledger.last_count() == some((count, made))
  claim ledger.outcome() is :figure(figure)
    and figure - count.quantity == ledger.entries.sum(
      entry => change_before(entry, ledger.moment) - change_before(entry, count.minute)
    )

  sums_agree(ledger.entries, count, ledger.moment)
}

// A count that has been struck out never gives a result.
pub proof fn there_is_no_result_without_a_count(ledger: Ledger) {
  require not ledger.entries.any(is_standing_count)
  claim ledger.outcome() is :uncounted | :recount_asked
}

// An item's result is its last count, with each movement that's in between and hasn't been struck
// out applied once. This is worded from the entries themselves, and shares no sum with the code.
pub proof fn each_movement_is_applied_once(ledger: Ledger, count: Count, figure: Int) {
  require ledger.last_count() is some((last, _)) and last == count
  require ledger.outcome() == :figure(figure)
  claim figure - count.quantity == ledger.entries.sum(
    entry => change_before(entry, ledger.moment) - change_before(entry, count.minute)
  )

  sums_agree(ledger.entries, count, ledger.moment)
}

proof fn sums_agree(entries: [Entry], count: Count, moment: Minute) {
  claim entries.sum(entry => change_before(entry, moment) - change_before(entry, count.minute))
    == entries.filter_map(standing_movement)
      .sum(it => rolling.change_before(it, moment) - rolling.change_before(it, count.minute))

  if entries.size > 0 { sums_agree(entries[..entries.size - 1], count, moment) }
}

spec fn change_before(entry: Entry, minute: Minute) -> Int {
  :moved(movement) = entry.fact else return 0
  if entry.struck is none and movement.minute < minute { movement.change() } else { 0 }
}

// It makes no difference whether the movement or the count was entered first.
pub proof fn the_same_minute_forces_a_recount(ledger: Ledger, count: Count, position: Int) {
  require ledger.last_count() is some((last, _)) and last == count
  require 0 <= position < ledger.entries.size and ledger.entries[position].struck is none
  require ledger.entries[position].fact is :moved(movement) and movement.minute == count.minute
  claim ledger.outcome() is :clash | :recount_asked
  claim ledger.review is not :accepted(_)
}

// Every count since the last request for a recount is timed in that request's minute or later.
spec fn Ledger.has_fresh_recounts(self) -> Bool {
  every position, request in @entries {
    if request.struck is none
        and request.fact is :recount_asked(_)
        and @has_no_request_after(position) {
      every later, entry in @entries {
        if later > position and entry.fact is :counted(count) {
          count.minute >= request.made.minute
        }
      }
    }
  }
}

// There's no result while no count stands after a request, even if one did and was struck out.
pub proof fn a_request_stands_until_it_is_answered(
  ledger: Ledger,
  position: Int,
  reason: Reason,
  made: Stamp,
) {
  require ledger.entries.get(position) is some(request)
    and request.stands_as(:recount_asked(reason), made)
  require ledger.has_no_count_after(position)
  claim ledger.outcome() is :recount_asked and ledger.review is not :accepted(_)
  claim if ledger.has_no_request_after(position) {
    ledger.open_request() is some((note, asked)) and note == reason and asked == made
  }
}

// It has that many more entries. If its result was accepted and is now different, that has been
// sent back, with a notice, and otherwise it hasn't.
spec fn Ledger.has_grown(self, was: Ledger, added: Int, stamp: Stamp) -> Bool {
  if was.review is :accepted(figure) and @outcome() != was.outcome() {
    @review == :sent_back(figure)
      and @entries.size == was.entries.size + added + 1
      and @entries.last() == Entry { fact: :sent_back(figure), made: stamp }
  } else {
    @review == was.review and @entries.size == was.entries.size + added
  }
}

pub spec fn Ledger.has_added(
  self,
  was: Ledger,
  movements: [Movement],
  paste: Int,
  stamp: Stamp,
) -> Bool {
  @has_grown(was, movements.size, stamp) and every i, movement in movements {
    @entries.get(was.entries.size + i) is some(entry)
      and entry.stands_as(:moved(movement), stamp)
      and entry.paste == paste
      and not entry.is_undone
      and entry.restorings.is_empty()
  }
}

pub spec fn Ledger.has_undone(self, was: Ledger, paste: Int, stamp: Stamp) -> Bool {
  @has_grown(was, 0, stamp) and every position, entry in was.entries {
    if entry.paste == paste and entry.struck is none and entry.fact is :moved(_) {
      @entries.get(position) == Entry { ..entry, struck: stamp, is_undone: true }
    } else {
      @entries.get(position) == entry
    }
  }
}

// That one movement stands again, with a record of its strike, and no other entry has changed.
pub spec fn Ledger.has_restored(self, was: Ledger, restored: Int, stamp: Stamp) -> Bool {
  @has_grown(was, 0, stamp) and every position, entry in was.entries {
    if position == restored {
      @entries.get(position) is some(kept) and kept.is_restored_from(entry, stamp)
    } else {
      @entries.get(position) == entry
    }
  }
}

spec fn Entry.is_restored_from(self, was: Entry, stamp: Stamp) -> Bool {
  was.fact is :moved(_)
    and was.struck is some(struck)
    and @stands_as(was.fact, was.made)
    and @paste == was.paste
    and not @is_undone
    and @restorings == was.restorings + [Restoring { struck, restored: stamp }]
}

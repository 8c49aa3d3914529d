// What it takes for a line on a screen to be true to what's saved. Only claims use this. What it
// asks of a ledger is tied to the entries in ledger_lemmas.stet.
part of results

// The sheet has one line for each item in its stocktake, and no other.
pub spec fn Sheet.is_true_to(self, db: State) -> Bool {
  id = @heading.id
  db.stocktakes.row(id)?.moment == @heading.moment
    and is_permutation(@lines.map(line => line.id), access.items(db, id).map(row => row.0.1))
    and every line in @lines { line.is_true_to(db, id) }
}

// Each line's book figure, and so its difference, comes from what's saved for that item.
pub spec fn Sheet.has_books_for(self, db: State, user: User) -> Bool {
  every line in @lines {
    line.book == access.book(db, user, (@heading.id, line.id)).map(it => Int(it))
  }
}

pub spec fn Line.is_true_to(self, db: State, id: Int) -> Bool {
  item = db.items.row((id, @id)) else return false
  stocktake = db.stocktakes.row(id) else return false
  kept = db.ledgers.row((id, @id)) else Ledger(stocktake.moment)
  @name == item.name
    and @code == item.code
    and @area == item.area
    and @has_figures_of(kept)
    and @has_status_of(kept)
    and @has_close_call_of(kept, stocktake.margin)
}

spec fn Line.has_figures_of(self, kept: Ledger) -> Bool {
  @count == kept.last_count().map(it => it.0)
    and match @figure {
      some(figure) => kept.outcome() == :figure(figure)
      none => kept.outcome() is not :figure(_)
    }
    and match @was_accepted_as {
      some(was) => kept.review == :sent_back(was)
      none => kept.review is not :sent_back(_)
    }
    and match (@figure, @book, @difference) {
      (some(figure), some(book), some(difference)) => book + difference == figure
      (none, _, none) | (_, none, none) => true
      else => false
    }
}

// A line has each status exactly when that's the case, so no status can hide another.
spec fn Line.has_status_of(self, kept: Ledger) -> Bool {
  outcome = kept.outcome()
  is_possible = outcome is :figure(figure) and figure >= 0
  is_undecided = is_possible and kept.review is :undecided
  (@status is :accepted) == (kept.review is :accepted(_))
    and (@status is :sent_back) == (is_possible and kept.review is :sent_back(_))
    and (@status is :close_call) == (is_undecided and @close_call is not none)
    and (@status is :ready) == (is_undecided and @close_call is none)
    and (@status is :below_zero) == (outcome is :figure(_) and not is_possible)
    and (@status is :clash) == (outcome is :clash)
    and (@status is :recount_asked) == (outcome is :recount_asked)
    and (@status is :uncounted) == (outcome is :uncounted)
}

// If any movement is within the margin of the count, the line names the nearest.
spec fn Line.has_close_call_of(self, kept: Ledger, margin: Int) -> Bool {
  count = @count else return @close_call is none
  match @close_call {
    none => every movement in kept.movements() { gap(movement, count) > margin }
    some(nearest) => kept.movements().has(nearest)
      and gap(nearest, count) <= margin
      and every movement in kept.movements() { gap(movement, count) >= gap(nearest, count) }
  }
}

spec fn gap(movement: Movement, count: Count) -> Int {
  max(movement.minute - count.minute, count.minute - movement.minute)
}

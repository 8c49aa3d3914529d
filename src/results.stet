// Where each item stands. Results are worked out from the ledgers whenever they're asked for.
part results_spec

import fields
import extra/text_order
import server/backend { User }
import ../share/stock { Count, Movement }
import ../share/status { Status }
import ./access
import ./account
import ./ledger { Ledger, Outcome, Review }
import ./rolling
import ./state { Item, ItemKey, State }
import ./stocktakes { Heading }

pub data Line {
  key id: Text,
  name: Text,
  code: Text,
  area: Text,
  status: Status,
  count: Count?,
  counter: Text,
  figure: Int?,           // The stock at the official moment.
  close_call: Movement?,  // The nearest to the count, if any is within the margin.
  was_accepted_as: Int?,
  recount_reason: Text,
  book: Int?,
  difference: Int?,
}

pub Line is fields.Fields

pub data Sheet { heading: Heading, lines: List<Line> }

export query open_sheet(user: User, db: State) -> Sheet? {
  claim if succeeds and result is some(found) {
    found.is_true_to(db) and found.has_books_for(db, user) and found.heading.is_open
  }

  (id, _) = try access.open_stocktake(db)
  sheet_of(db, user, id)
}

export query sheet(user: User, db: State, id: Int) -> Sheet {
  claim if succeeds {
    result.heading.id == id and result.is_true_to(db) and result.has_books_for(db, user)
  }

  sheet_of(db, user, id)
}

// The lines are in the order of a walk round the shop, by area and then by name.
pub fn sheet_of(db: State, user: User, id: Int) -> Sheet {
  claim if succeeds {
    result.heading.id == id and result.is_true_to(db) and result.has_books_for(db, user)
  }

  heading = Heading(id, access.stocktake(db, id))
  lines = access.items(db, id).map(((key, _)) => line(db, user, key))
  prove lines.map(it => it.id) == access.items(db, id).map(row => row.0.1)
  Sheet {
    heading,
    lines: lines.sorted_by(it => (text_order.sort_key(it.area), text_order.sort_key(it.name))),
  }
}

pub fn line(db: State, user: User, key: ItemKey) -> Line {
  claim succeeds == (db.items.has(key) and db.stocktakes.has(key.0))
  claim if succeeds { result.id == key.1 and result.is_true_to(db, key.0) }
  claim if succeeds { result.book == access.book(db, user, key).map(it => Int(it)) }

  Item { name, code, area } = access.item(db, key)
  (kept, book) = (access.ledger_of(db, key), access.book(db, user, key))
  last = kept.last_count()
  close_call = copy close_calls(kept, access.stocktake(db, key.0).margin).first()
  figure: Int? = if kept.outcome() is :figure(quantity) { quantity } else { none }
  Line {
    id: key.1,
    name,
    code,
    area,
    status: status_of(kept.outcome(), kept.review, is_close: close_call is not none),
    count: last.map(it => it.0),
    counter: last.map(it => account.name_of(db, it.1.user_id)) else "",
    figure,
    close_call,
    was_accepted_as: if kept.review is :sent_back(was) { was } else { none },
    recount_reason: kept.open_request().map(it => it.0) else "",
    book,
    difference: if figure is some(found) and book is some(expected) {
      found - expected
    } else {
      none
    },
  }
}

fn close_calls(kept: Ledger, margin: Int) -> List<Movement> {
  (count, _) = kept.last_count() else return []
  rolling.close_calls(count, kept.movements(), margin)
}

fn status_of(outcome: Outcome, review: Review, is_close: Bool) -> Status {
  match (outcome, review) {
    (:uncounted, _) => :uncounted
    (:recount_asked, _) => :recount_asked
    (:clash, _) => :clash
    (:figure(quantity), _) if quantity < 0 => :below_zero
    (_, :accepted(_)) => :accepted
    (_, :sent_back(_)) => :sent_back
    else => if is_close { :close_call } else { :ready }
  }
}

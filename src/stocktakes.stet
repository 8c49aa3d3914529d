// Opening, changing and closing stocktakes.
import calls { Edit, Seen }
import tzdata
import server/backend { Now, Tx, User }
import ../share/action_id { ActionId }
import ../share/book_choice { BookChoice }
import ../share/minutes
import ../share/minutes { Minute }
import ./access
import ./replanning
import ./roles { Supervisor }
import ./shop_clock
import ./shop_clock { ClockTime }
import ./state { ItemKey, Margin, Name, State, Stocktake, stamp_of }
import ./time_limits

// What a supervisor fills in.
pub data Plan { name: Name, moment: ClockTime, zone: Text, margin: Margin = 5 }

// What every screen shows of a stocktake.
pub data Heading {
  key id: Int,
  name: Text,
  zone: Text,
  moment: Minute,
  margin: Margin,
  is_open: Bool,
}

pub fn Heading.new(id: Int, stocktake: Stocktake) -> Heading {
  Stocktake { name, zone, moment, margin, is_open } = stocktake
  Heading { id, name, zone, moment, margin, is_open }
}

// The newest comes first.
export query list(_user: User, db: State) -> List<Heading> {
  access.stocktakes(db).map(((id, stocktake)) => Heading(id, stocktake))
}

export query one(_user: User, db: State, id: Int) -> Heading {
  Heading(id, access.stocktake(db, id))
}

export query zones(_user: User) -> List<Text> { tzdata.names() }

export mutation open(
  _: Supervisor,
  now: Now,
  edit db: State,
  plan: Plan,
  _action_id: ActionId = "",
) -> Int {
  check_none_is_open(db)
  id = db.stocktakes.size() + 1
  db.stocktakes.insert(id, planned(plan, near: minutes.containing(now)))
  id
}

export query current_plan(_: Supervisor, db: State, id: Int) -> Plan {
  plan_of(access.stocktake(db, id))
}

// A new moment rolls every count again, and sends back each accepted result that it alters.
export mutation replan(
  _: Supervisor,
  edit db: State,
  edit tx: Tx,
  id: Int,
  change: Edit<Plan>,
  books: BookChoice? = none,
  _action_id: ActionId = "",
) -> Plan {
  // No book figure is carried to another day or time unless they chose to keep it.
  claim if succeeds and books is not some(:keep) {
    (earlier, saved) = (shown_moment(old db, id), shown_moment(db, id))
    if saved?.date != earlier?.date or saved?.time != earlier?.time {
      every item_id: Text { db.books.row((id, item_id)) is none }
    }
  }

  // None is touched unless it's in this stock count, they chose to clear it, and the moment moved.
  claim if succeeds {
    every key: ItemKey {
      if db.books.row(key) != (old db).books.row(key) {
        key.0 == id and books is some(:clear) and shown_moment(db, id) != shown_moment(old db, id)
      }
    }
  }

  was = access.stocktake_to_change(db, id)
  stocktake = planned(change.over(plan_of(was)), near: was.moment)
  if stocktake.zone != was.zone {
    replanning.check_keeps_typed_times(db, id, was.zone, stocktake.zone)
  }

  if plan_of(stocktake).moment.differs_from(plan_of(was).moment) {
    replanning.settle_books(edit db.books, id, books)
  }

  if stocktake.moment != was.moment {
    replanning.move_moments(edit db.ledgers, id, stocktake.moment, stamp_of(tx))
  }

  db.stocktakes.put(id, stocktake)
  plan_of(stocktake)
}

spec fn shown_moment(db: State, id: Int) -> ClockTime? {
  stocktake = try db.stocktakes.row(id)
  if plan_of(stocktake) returns plan { plan.moment } else { none }
}

// The ids of the items whose results are accepted, in order, and how many other items there are.
pub data Progress { accepted: List<Text>, unsettled: Int }

export mutation close(
  _: Supervisor,
  now: Now,
  edit db: State,
  id: Int,
  seen: Seen<Progress>,
  _action_id: ActionId = "",
) {
  // It closes with just the results that the supervisor knew to be accepted, so none has been sent
  // back without their seeing it.
  claim if succeeds {
    every item_id: Text {
      seen.value.accepted.has(item_id)
        == (db.ledgers.row((id, item_id))?.review is some(:accepted(_)))
    }
  }

  // No accepted result is made final while a sale that's yet to happen could still alter it.
  claim if succeeds
      and db.stocktakes.row(id) is some(closed)
      and minutes.containing(now) < closed.moment {
    every item_id: Text {
      db.ledgers.row((id, item_id))?.review is not some(:accepted(_))
    }
  }

  stocktake = access.stocktake_to_change(db, id)
  accepted = accepted_ids(db, id)
  seen.check_unchanged(Progress { accepted, unsettled: db.items.count_under(id) - accepted.size })
  if not accepted.is_empty() { time_limits.check_has_come(stocktake.moment, now) }
  db.stocktakes.put(id, Stocktake { ..stocktake, is_open: false })
}

fn accepted_ids(db: State, id: Int) -> List<Text> {
  claim every item_id: Text {
    result.has(item_id) == (db.ledgers.row((id, item_id))?.review is some(:accepted(_)))
  }

  keys = db.ledgers.all().under(id).keys()
  accepted = keys.filter(key => db.ledgers.get(key)?.review is some(:accepted(_)))
  prove every key in accepted {
    key.0 == id and db.ledgers.row((id, key.1))?.review is some(:accepted(_))
  }

  accepted.map(key => key.1)
}

export mutation reopen(_: Supervisor, edit db: State, id: Int, _action_id: ActionId = "") {
  stocktake = access.stocktake(db, id)
  if stocktake.is_open { return }
  check_none_is_open(db)
  db.stocktakes.put(id, Stocktake { ..stocktake, is_open: true })
}

fn check_none_is_open(db: State) {
  if access.open_stocktake(db) is some((_, other)) {
    fail calls.invalid("“{other.name}” is still open. Close that stock count first.")
  }
}

fn planned(plan: Plan, near: Minute) -> Stocktake {
  moment = plan.moment.minute_in(shop_clock.load(plan.zone))
  time_limits.check_official_moment(moment, near)
  Stocktake { name: plan.name, zone: plan.zone, moment, margin: plan.margin, is_open: true }
}

fn plan_of(stocktake: Stocktake) -> Plan {
  Stocktake { name, zone, moment, margin, .. } = stocktake
  Plan { name, moment: shop_clock.time_at(moment, shop_clock.load(zone)), zone, margin }
}

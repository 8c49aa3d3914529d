// Opening, changing and closing stocktakes.
import calls { Edit, Seen }
import tzdata
import server/backend { Now, Tx, User }
import server/private_rows { Private }
import server/store
import ../share/action_id { ActionId }
import ../share/book_choice { BookChoice, needs_book_choice }
import ../share/minutes
import ../share/minutes { Minute }
import ./access
import ./ledger { Entry, Ledger, Stamp }
import ./roles { Supervisor }
import ./shop_clock
import ./shop_clock { ClockTime }
import ./state { Book, ItemKey, Margin, Name, State, Stocktake, stamp_of }

// What a supervisor fills in.
pub data Plan { name: Name, moment: ClockTime, zone: Text, margin: Margin = 5 }

// What every screen shows of a stocktake.
pub data Heading {
  key id: Int,
  name: Text,
  zone: Text,
  moment: Minute,
  margin: Margin,
  is_open: Bool,
}

pub fn Heading.new(id: Int, stocktake: Stocktake) -> Heading {
  Stocktake { name, zone, moment, margin, is_open } = stocktake
  Heading { id, name, zone, moment, margin, is_open }
}

// The newest comes first.
export query list(_user: User, db: State) -> List<Heading> {
  access.stocktakes(db).map(((id, stocktake)) => Heading(id, stocktake))
}

export query one(_user: User, db: State, id: Int) -> Heading {
  Heading(id, access.stocktake(db, id))
}

export query zones(_user: User) -> List<Text> { tzdata.names() }

export mutation open(
  _: Supervisor,
  now: Now,
  edit db: State,
  plan: Plan,
  _action_id: ActionId = "",
) -> Int {
  check_none_is_open(db)
  id = db.stocktakes.size() + 1
  db.stocktakes.insert(id, planned(plan, near: minutes.containing(now)))
  id
}

export query current_plan(_: Supervisor, db: State, id: Int) -> Plan {
  plan_of(access.stocktake(db, id))
}

// A new moment rolls every count again, and sends back each accepted result that it alters.
export mutation replan(
  _: Supervisor,
  edit db: State,
  edit tx: Tx,
  id: Int,
  change: Edit<Plan>,
  books: BookChoice? = none,
  _action_id: ActionId = "",
) -> Plan {
  // No book figure is carried to another day or time unless they chose to keep it.
  claim if succeeds and books is not some(:keep) {
    (earlier, saved) = (shown_moment(old db, id), shown_moment(db, id))
    if saved?.date != earlier?.date or saved?.time != earlier?.time {
      every item_id: Text { db.books.row((id, item_id)) is none }
    }
  }

  // None is touched unless it's in this stock count, they chose to clear it, and the moment moved.
  claim if succeeds {
    every key: ItemKey {
      if db.books.row(key) != (old db).books.row(key) {
        key.0 == id and books is some(:clear) and shown_moment(db, id) != shown_moment(old db, id)
      }
    }
  }

  was = access.stocktake_to_change(db, id)
  stocktake = planned(change.over(plan_of(was)), near: was.moment)
  if stocktake.zone != was.zone { check_keeps_typed_times(db, id, was.zone, stocktake.zone) }
  if plan_of(stocktake).moment.differs_from(plan_of(was).moment) {
    settle_books(edit db.books, id, books)
  }

  if stocktake.moment != was.moment {
    move_moments(edit db.ledgers, id, stocktake.moment, stamp_of(tx))
  }

  db.stocktakes.put(id, stocktake)
  plan_of(stocktake)
}

spec fn shown_moment(db: State, id: Int) -> ClockTime? {
  stocktake = try db.stocktakes.row(id)
  if plan_of(stocktake) returns plan { plan.moment } else { none }
}

fn settle_books(edit books: store.Table<ItemKey, Private<Book>>, id: Int, choice: BookChoice?) {
  claim if succeeds {
    every key: ItemKey {
      if key.0 == id and choice is not some(:keep) { books.row(key) is none }
    }
  }

  claim every key: ItemKey {
    if key.0 != id or choice is not some(:clear) { books.row(key) == (old books).row(key) }
  }

  keys = books.all().under(id).keys()
  if choice is none and not keys.is_empty() {
    fail calls.invalid("Choose whether to clear the book figures or keep them.")
      .with_code(needs_book_choice)
  }

  if choice is some(:clear) {
    for key in keys { books.remove(key) }
  }
}

// A time that was typed has been saved as a minute in UTC. On another clock it would read as some
// other time, and could land on the wrong side of the official moment.
fn check_keeps_typed_times(db: State, id: Int, old_zone: Str, new_zone: Str) {
  (old_clock, new_clock) = (shop_clock.load(old_zone), shop_clock.load(new_zone))
  for (key, item) in access.items(db, id) {
    typed = access.ledger_of(db, key).entries.filter_map(typed_minute)
    if typed.any(it => shop_clock.time_at(it, old_clock) != shop_clock.time_at(it, new_clock)) {
      fail calls.invalid(
        "That zone would change a time that was typed or pasted for “{item.name}”. Strike that entry out or undo its paste first, and enter it again afterwards."
      )
    }
  }
}

// An entry that was made "just now" has the minute of its own stamp, which is right in any zone.
// A till's time is always read off the shop's clock, even if it's pasted in that same minute.
fn typed_minute(entry: Entry) -> Minute? {
  minute = match entry.fact {
    :counted(count) => count.minute
    :moved(movement) => movement.minute
    else => return none
  }

  is_just_now = minute == entry.made.minute and entry.paste is none
  if entry.struck is none and not is_just_now { minute } else { none }
}

fn move_moments(edit ledgers: store.Table<ItemKey, Ledger>, id: Int, moment: Minute, stamp: Stamp) {
  claim every key: ItemKey {
    if key.0 != id { ledgers.row(key) == (old ledgers).row(key) }
  }

  claim every key: ItemKey {
    if key.0 == id and ledgers.row(key) is some(kept) { kept.moment == moment }
  }

  keys = ledgers.all().under(id).keys()
  for done, key in keys {
    invariant every i in 0..done {
      if ledgers.row(keys[i]) is some(kept) { kept.moment == moment }
    }

    invariant every other: ItemKey {
      keys[..done].has(other) or ledgers.row(other) == (old ledgers).row(other)
    }

    _ = ledgers.update(key, kept => kept.move_moment(moment, stamp))
  }
}

// The ids of the items whose results are accepted, in order, and how many other items there are.
pub data Progress { accepted: List<Text>, unsettled: Int }

export mutation close(
  _: Supervisor,
  now: Now,
  edit db: State,
  id: Int,
  seen: Seen<Progress>,
  _action_id: ActionId = "",
) {
  // It closes with just the results that the supervisor knew to be accepted, so none has been sent
  // back without their seeing it.
  claim if succeeds {
    every item_id: Text {
      seen.value.accepted.has(item_id)
        == (db.ledgers.row((id, item_id))?.review is some(:accepted(_)))
    }
  }

  // No accepted result is made final while a sale that's yet to happen could still alter it.
  claim if succeeds
      and db.stocktakes.row(id) is some(closed)
      and minutes.containing(now) < closed.moment {
    every item_id: Text {
      db.ledgers.row((id, item_id))?.review is not some(:accepted(_))
    }
  }

  stocktake = access.stocktake_to_change(db, id)
  accepted = accepted_ids(db, id)
  seen.check_unchanged(Progress { accepted, unsettled: db.items.count_under(id) - accepted.size })
  if not accepted.is_empty() { check_has_come(stocktake.moment, now) }
  db.stocktakes.put(id, Stocktake { ..stocktake, is_open: false })
}

// Until its moment, an accepted result isn't final.
pub fn check_has_come(moment: Minute, now: Moment) {
  if minutes.containing(now) < moment {
    fail calls.invalid("The official moment hasn't come yet, so a sale could still alter a result.")
  }
}

fn accepted_ids(db: State, id: Int) -> List<Text> {
  claim every item_id: Text {
    result.has(item_id) == (db.ledgers.row((id, item_id))?.review is some(:accepted(_)))
  }

  keys = db.ledgers.all().under(id).keys()
  accepted = keys.filter(key => db.ledgers.get(key)?.review is some(:accepted(_)))
  prove every key in accepted {
    key.0 == id and db.ledgers.row((id, key.1))?.review is some(:accepted(_))
  }

  accepted.map(key => key.1)
}

export mutation reopen(_: Supervisor, edit db: State, id: Int, _action_id: ActionId = "") {
  stocktake = access.stocktake(db, id)
  if stocktake.is_open { return }
  check_none_is_open(db)
  db.stocktakes.put(id, Stocktake { ..stocktake, is_open: true })
}

fn check_none_is_open(db: State) {
  if access.open_stocktake(db) is some((_, other)) {
    fail calls.invalid("“{other.name}” is still open. Close that stock count first.")
  }
}

// Nobody logs a shop's every sale by hand for longer than this, so a time that's further off has a
// mistyped month or year.
pub const reach_in_days = 21

pub fn is_within_reach(one: Minute, other: Minute) -> Bool {
  (one - other).abs() <= reach_in_days * 24 * 60
}

fn planned(plan: Plan, near: Minute) -> Stocktake {
  moment = plan.moment.minute_in(shop_clock.load(plan.zone))
  if not is_within_reach(moment, near) {
    fail calls.invalid("That moment is over {reach_in_days} days away. Check the date.")
  }

  Stocktake { name: plan.name, zone: plan.zone, moment, margin: plan.margin, is_open: true }
}

fn plan_of(stocktake: Stocktake) -> Plan {
  Stocktake { name, zone, moment, margin, .. } = stocktake
  Plan { name, moment: shop_clock.time_at(moment, shop_clock.load(zone)), zone, margin }
}

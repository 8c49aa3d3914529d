// What a new official moment or time zone means for the book figures and entries that are saved.
import calls
import server/private_rows { Private }
import server/store
import ../share/book_choice { BookChoice, needs_book_choice }
import ../share/minutes { Minute }
import ./access
import ./ledger { Entry, Ledger, Stamp }
import ./shop_clock
import ./state { Book, ItemKey, State }

pub fn settle_books(edit books: store.Table<ItemKey, Private<Book>>, id: Int, choice: BookChoice?) {
  claim if succeeds {
    every key: ItemKey {
      if key.0 == id and choice is not some(:keep) { books.row(key) is none }
    }
  }

  claim every key: ItemKey {
    if key.0 != id or choice is not some(:clear) { books.row(key) == (old books).row(key) }
  }

  keys = books.all().under(id).keys()
  if choice is none and not keys.is_empty() {
    fail calls.invalid("Choose whether to clear the book figures or keep them.")
      .with_code(needs_book_choice)
  }

  if choice is some(:clear) {
    for key in keys { books.remove(key) }
  }
}

// A time that was typed has been saved as a minute in UTC. On another clock it would read as some
// other time, and could land on the wrong side of the official moment.
pub fn check_keeps_typed_times(db: State, id: Int, old_zone: Str, new_zone: Str) {
  (old_clock, new_clock) = (shop_clock.load(old_zone), shop_clock.load(new_zone))
  for (key, item) in access.items(db, id) {
    typed = access.ledger_of(db, key).entries.filter_map(typed_minute)
    if typed.any(it => shop_clock.time_at(it, old_clock) != shop_clock.time_at(it, new_clock)) {
      fail calls.invalid(
        "That zone would change a time that was typed or pasted for “{item.name}”. Strike that entry out or undo its paste first, and enter it again afterwards."
      )
    }
  }
}

// An entry that was made "just now" has the minute of its own stamp, which is right in any zone.
// A till's time is always read off the shop's clock, even if it's pasted in that same minute.
fn typed_minute(entry: Entry) -> Minute? {
  minute = match entry.fact {
    :counted(count) => count.minute
    :moved(movement) => movement.minute
    else => return none
  }

  is_just_now = minute == entry.made.minute and entry.paste is none
  if entry.struck is none and not is_just_now { minute } else { none }
}

pub fn move_moments(
  edit ledgers: store.Table<ItemKey, Ledger>,
  id: Int,
  moment: Minute,
  stamp: Stamp,
) {
  claim every key: ItemKey {
    if key.0 != id { ledgers.row(key) == (old ledgers).row(key) }
  }

  claim every key: ItemKey {
    if key.0 == id and ledgers.row(key) is some(kept) { kept.moment == moment }
  }

  keys = ledgers.all().under(id).keys()
  for done, key in keys {
    invariant every i in 0..done {
      if ledgers.row(keys[i]) is some(kept) { kept.moment == moment }
    }

    invariant every other: ItemKey {
      keys[..done].has(other) or ledgers.row(other) == (old ledgers).row(other)
    }

    _ = ledgers.update(key, kept => kept.move_moment(moment, stamp))
  }
}

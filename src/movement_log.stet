// Every item's movements in one list, which is sent a page at a time.
import calls
import fields
import text_search
import extra/data_table { Query, ServerPage }
import server/backend { User }
import ../share/stock { Movement }
import ./access
import ./history
import ./history { Event }
import ./state { State }

pub data Logged { item_id: Text, item: Text, movement: Movement, event: Event }

pub Logged is fields.Fields

// This is more than a row has to search in. A long filter takes time by the square of its length.
const most_query_bytes = 2000

// The latest comes first.
export query page(user: User, db: State, query: Query) -> ServerPage<Logged> {
  if query.search.size + query.filter.size > most_query_bytes {
    fail calls.invalid("That search is too long.")
  }

  (words, kinds) = (query.search_words(), query.filter_values("kind"))
  var found = in_open_stocktake(db, user)
  found.retain(row => kinds.is_empty() or kinds.has(row.movement.kind.name))
  found.retain(row => words.all(word => row.mentions(word)))
  found.sort_by(row => (-row.movement.minute, -row.event.entered, -row.event.position))
  query.page_of(found)
}

fn Logged.mentions(self, word: Str) -> Bool {
  text_search.contains("{@item} {@movement.reference} {@event.author}", word)
}

fn in_open_stocktake(db: State, user: User) -> List<Logged> {
  (id, _) = access.open_stocktake(db) else return []
  var rows = List<Logged>()
  for (key, item) in access.items(db, id) {
    for event in history.events(db, user, access.ledger_of(db, key).entries, is_open: true) {
      :moved(movement) = event.fact else continue
      rows.push(Logged { item_id: key.1, item: item.name, movement, event })
    }
  }

  rows
}

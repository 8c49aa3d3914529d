// Who may see and do what. Queries and mutations get their rows from these functions. Whatever only
// a supervisor may do takes a `Supervisor`, and so never runs for anyone else.
import calls
import server/backend { User }
import ./state { State, Stocktake, open_key }

// Everyone who has been invited works in the one shop, and may see all of its stocktakes.
pub fn stocktakes(db: State, _user: User) -> List<(Int, Stocktake)> {
  db.stocktakes.all().reversed().to_list()
}

pub fn open_stocktake(db: State) -> (Int, Stocktake)? {
  db.stocktakes.find(it => it.open, open_key)
}

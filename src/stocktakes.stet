// Opening and listing stocktakes.
import calls
import tzdata
import server/backend { Now, User }
import ../share/minutes
import ../share/minutes { Minute }
import ./access
import ./roles { Supervisor }
import ./shop_clock
import ./shop_clock { ClockTime }
import ./state { Margin, Name, State, Stocktake }

// What a supervisor fills in.
pub data Plan { name: Name, moment: ClockTime, zone: Text, margin: Margin = 5 }

// What every screen shows of a stocktake.
pub data Heading {
  key id: Int,
  name: Text,
  zone: Text,
  moment: Minute,
  margin: Margin,
  is_open: Bool,
}

pub fn Heading.new(id: Int, stocktake: Stocktake) -> Heading {
  Stocktake { name, zone, moment, margin, is_open } = stocktake
  Heading { id, name, zone, moment, margin, is_open }
}

// The newest comes first.
export query list(_user: User, db: State) -> List<Heading> {
  access.stocktakes(db).map(((id, stocktake)) => Heading(id, stocktake))
}

export query one(_user: User, db: State, id: Int) -> Heading {
  Heading(id, access.stocktake(db, id))
}

export query zones(_user: User) -> List<Text> { tzdata.names() }

export mutation open(_: Supervisor, now: Now, edit db: State, plan: Plan) -> Int {
  check_none_is_open(db)
  id = db.stocktakes.size() + 1
  db.stocktakes.insert(id, planned(plan, near: minutes.containing(now)))
  id
}

fn check_none_is_open(db: State) {
  if access.open_stocktake(db) is some((_, other)) {
    fail calls.invalid("“{other.name}” is still open. Close that stock count first.")
  }
}

// Nobody logs a shop's every sale by hand for longer than this, so a time that's further off has a
// mistyped month or year.
pub const reach_in_days = 21

pub fn is_within_reach(one: Minute, other: Minute) -> Bool {
  (one - other).abs() <= reach_in_days * 24 * 60
}

fn planned(plan: Plan, near: Minute) -> Stocktake {
  moment = plan.moment.minute_in(shop_clock.load(plan.zone))
  if not is_within_reach(moment, near) {
    fail calls.invalid("That moment is over {reach_in_days} days away. Check the date.")
  }

  Stocktake { name: plan.name, zone: plan.zone, moment, margin: plan.margin, is_open: true }
}

// Entries as people read them, and the arithmetic behind one item's result.
import server/backend { User }
import ../share/minutes { Minute }
import ../share/stock { Movement }
import ./access
import ./account { name_of }
import ./ledger { Entry, Fact }
import ./results
import ./results { Line }
import ./rolling
import ./rolling { Step }
import ./state { State }
import ./stocktakes { Heading }

pub data Event {
  key position: Int,
  fact: Fact,
  author: Text,
  entered: Minute,
  struck_by: Text?,
  may_strike: Bool,
}

// `steps` is empty unless the line has a figure. `movements` has those that aren't applied too.
pub data Working {
  heading: Heading,
  line: Line,
  steps: List<Step>,
  movements: List<Movement>,
  events: List<Event>,
}

export query of_item(user: User, db: State, id: Int, item_id: Text) -> Working {
  heading = Heading(id, access.stocktake(db, id))
  (line, kept) = (results.line(db, user, (id, item_id)), access.ledger_of(db, (id, item_id)))
  movements = kept.movements()
  var steps = List<Step>()
  if line.count is some(count) and line.figure is not none {
    steps = rolling.steps(count, movements, kept.moment)
  }

  Working {
    heading,
    line,
    steps,
    movements,
    events: events(db, user, kept.entries, heading.is_open),
  }
}

pub fn events(db: State, user: User, entries: [Entry], is_open: Bool) -> List<Event> {
  var shown = List<Event>()
  for position, entry in entries {
    shown.push(Event {
      position,
      fact: entry.fact,
      author: name_of(db, entry.made.user_id),
      entered: entry.made.minute,
      struck_by: entry.struck.map(stamp => name_of(db, stamp.user_id)),
      may_strike: is_open and entry.can_be_struck() and access.may_strike(user, entry),
    })
  }

  shown
}

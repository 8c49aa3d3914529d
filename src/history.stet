// Entries as people read them, and the arithmetic behind one item's result.
import server/backend { User }
import ../share/minutes { Minute }
import ../share/stock { Movement }
import ./access
import ./account { name_of }
import ./ledger { Entry, Fact }
import ./results
import ./results { Line }
import ./rolling
import ./rolling { Step }
import ./state { State }
import ./stocktakes { Heading }

// Who made a strike, and who took it back.
pub data RestoringNames { struck_by: Text, restored_by: Text }

pub data Event {
  key position: Int,
  fact: Fact,
  author: Text,
  entered: Minute,
  is_from_till: Bool,
  restorings: List<RestoringNames>,
  struck_by: Text?,
  may_strike: Bool,
  may_restore: Bool,
}

// `steps` is empty unless the line has a figure. `movements` has those that aren't applied too.
pub data Working {
  heading: Heading,
  line: Line,
  steps: List<Step>,
  movements: List<Movement>,
  events: List<Event>,
}

export query of_item(user: User, db: State, id: Int, item_id: Text) -> Working {
  claim succeeds == (db.items.has((id, item_id)) and db.stocktakes.has(id))
  claim if succeeds {
    kept = access.ledger_of(db, (id, item_id))
    result.line.id == item_id
      and result.line.is_true_to(db, id)
      and db.stocktakes.row(id)?.moment == result.heading.moment
      and result.movements == kept.movements()
      and result.shows_arithmetic_to(kept.moment)
      and tell_of(result.events, kept.entries)
  }

  heading = Heading(id, access.stocktake(db, id))
  (line, kept) = (results.line(db, user, (id, item_id)), access.ledger_of(db, (id, item_id)))
  movements = kept.movements()
  var steps = List<Step>()
  if line.count is some(count) and line.figure is not none {
    steps = rolling.steps(count, movements, kept.moment)
  }

  Working {
    heading,
    line,
    steps,
    movements,
    events: events(db, user, kept.entries, heading.is_open),
  }
}

// The steps are the movements between the count and the moment, each once and in the order that
// they're met. Going forward repeats them, going backward undoes them, and they end at the figure.
spec fn Working.shows_arithmetic_to(self, moment: Minute) -> Bool {
  figure = @line.figure else return @steps.is_empty()
  count = @line.count else return false
  direction = if count.minute < moment { 1 } else { -1 }
  between = @movements.filter(it => (it.minute < count.minute) != (it.minute < moment))
  is_permutation(@steps.map(step => step.movement), between)
    and count.quantity + @steps.sum(step => step.effect) == figure
    and (every step in @steps { step.effect == direction * step.movement.change() })
    and every i in 1..@steps.size {
      direction * @steps[i - 1].movement.minute <= direction * @steps[i].movement.minute
    }
}

spec fn tell_of(shown: [Event], entries: [Entry]) -> Bool {
  shown.size == entries.size and every position, event in shown {
    event.position == position
      and event.fact == entries[position].fact
      and event.is_from_till == (entries[position].paste is not none)
      and (event.struck_by is none) == (entries[position].struck is none)
      and event.restorings.size == entries[position].restorings.size
  }
}

pub fn events(db: State, user: User, entries: [Entry], is_open: Bool) -> List<Event> {
  claim tell_of(result, entries)

  var shown = List<Event>()
  for position, entry in entries {
    shown.push(Event {
      position,
      fact: entry.fact,
      author: name_of(db, entry.made.user_id),
      entered: entry.made.minute,
      is_from_till: entry.paste is not none,
      restorings: entry.restorings.map(it => RestoringNames {
        struck_by: name_of(db, it.struck.user_id),
        restored_by: name_of(db, it.restored.user_id),
      }),
      struck_by: entry.struck.map(stamp => name_of(db, stamp.user_id)),
      may_strike: is_open and entry.can_be_struck() and access.may_strike(user, entry),
      may_restore: is_open and entry.can_be_restored() and access.may_restore(user),
    })
  }

  shown
}

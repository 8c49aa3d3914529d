// Pasting the till's sales into a stocktake, and undoing that.
import calls
import calls { Seen }
import fields
import server/backend { Now, Tx, User }
import server/store
import ../share/action_id { ActionId }
import ../share/minutes
import ../share/minutes { Minute }
import ./access
import ./account { name_of }
import ./ledger { Ledger, Stamp }
import ./paste_plan { Part, Preview, Question, has_each_item_once, next_number, plan_paste }
import ./roles { Supervisor }
import ./state { ItemKey, Paste, State, stamp_of }

// `answered` has an earlier preview's questions. Those that are still asked keep their choices.
export query preview(
  supervisor: Supervisor,
  now: Now,
  db: State,
  id: Int,
  text: Text,
  answered: List<Question> = [],
) -> Preview {
  stamp = Stamp { user_id: User.of_staff(supervisor).id, minute: minutes.containing(now) }
  plan_paste(db, id, text, answered, stamp).preview()
}

// The supervisor's choices are those in the preview that they saw.
export mutation save(
  _: Supervisor,
  edit db: State,
  edit tx: Tx,
  id: Int,
  text: Text,
  seen: Seen<Preview>,
  _action_id: ActionId = "",
) {
  // All of a plan is saved, and nothing else. It's the plan that the supervisor's preview told of.
  claim if succeeds {
    plan_paste(old db, id, text, seen.value.questions, stamp_of(old tx)) returns planned
      and seen.value == planned.preview()
      and seen.value.tells_of(planned.parts)
      and seen.value.effects is not none
      and has_taken(db.ledgers, (old db).ledgers, planned.parts)
  }

  claim if fails { identical(db, old db) }

  stamp = stamp_of(tx)
  plan = plan_paste(db, id, text, seen.value.questions, stamp)
  seen.check_unchanged(plan.preview())
  if seen.value.effects is none {
    fail calls.invalid("Choose whether to strike out or keep each typed movement.")
  }

  put_ledgers(edit db.ledgers, plan.parts)
  times = plan.parts.flat_map(part => part.fresh.map(movement => movement.minute))
  (some(first), some(last)) = (times.min(), times.max()) else return
  typed_struck = seen.value.questions.count(question => question.choice is some(:strike))
  paste = Paste { made: stamp, added: times.size, first, last, typed_struck }
  db.pastes.insert((id, next_number(db, id)), paste)
}

type Ledgers = store.Table<ItemKey, Ledger>

spec fn has_taken(ledgers: Ledgers, before: Ledgers, parts: [Part]) -> Bool {
  (every part in parts { ledgers.row(part.key) == part.after }) and every key: ItemKey {
    parts.any(part => part.key == key) or ledgers.row(key) == before.row(key)
  }
}

fn put_ledgers(edit ledgers: Ledgers, parts: [Part]) {
  proved require has_each_item_once(parts)
  claim has_taken(ledgers, old ledgers, parts)

  for part in parts {
    if ledgers.get(part.key) != part.after { ledgers.put(part.key, part.after) }
  }
}

pub data ListedPaste {
  key number: Int,
  author: Text,
  entered: Minute,
  added: Int,
  first: Minute,
  last: Minute,
  typed_struck: Int,
  undone_by: Text?,
}

pub ListedPaste is fields.Fields

// The newest comes first.
export query list(_: Supervisor, db: State, id: Int) -> List<ListedPaste> {
  db.pastes.all().under(id).reversed().to_list().map(((key, paste)) => ListedPaste {
    number: key.1,
    author: name_of(db, paste.made.user_id),
    entered: paste.made.minute,
    added: paste.added,
    first: paste.first,
    last: paste.last,
    typed_struck: paste.typed_struck,
    undone_by: paste.undone.map(stamp => name_of(db, stamp.user_id)),
  })
}

// A paste only changes by being undone, so its number says all that the supervisor saw.
export mutation undo(_: Supervisor, edit db: State, edit tx: Tx, id: Int, number: Int) {
  claim if succeeds {
    has_undone(db.ledgers, (old db).ledgers, id, number, stamp_of(old tx))
  }

  _ = access.stocktake_to_change(db, id)
  paste = db.pastes.get((id, number)) else fail calls.not_found("There's no such paste.")
  if paste.undone is not none { fail calls.invalid("That paste has already been undone.") }
  stamp = stamp_of(tx)
  db.pastes.put((id, number), Paste { ..paste, undone: stamp })
  undo_in(edit db.ledgers, id, number, stamp)
}

spec fn has_undone(ledgers: Ledgers, before: Ledgers, id: Int, number: Int, stamp: Stamp) -> Bool {
  every key: ItemKey {
    if key.0 == id and before.row(key) is some(was) {
      ledgers.row(key) is some(kept) and kept.has_undone(was, number, stamp)
    } else {
      ledgers.row(key) == before.row(key)
    }
  }
}

fn undo_in(edit ledgers: Ledgers, id: Int, number: Int, stamp: Stamp) {
  claim has_undone(ledgers, old ledgers, id, number, stamp)

  keys = ledgers.all().under(id).keys()
  for done, key in keys {
    invariant every i in 0..done {
      (old ledgers).row(keys[i]) is some(was)
        and ledgers.row(keys[i]) is some(undone)
        and undone.has_undone(was, number, stamp)
    }

    invariant every other: ItemKey {
      keys[..done].has(other) or ledgers.row(other) == (old ledgers).row(other)
    }

    var kept = ledgers.get(key) else never
    if kept.entries.any(entry => entry.stands_from(number)) {
      kept.undo_paste(number, stamp)
      ledgers.put(key, kept)
    }
  }
}

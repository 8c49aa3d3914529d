// Pasting the till's sales into a stocktake, and undoing that.
import calls
import calls { Seen }
import fields
import server/backend { Now, Tx, User }
import ../share/minutes
import ../share/minutes { Minute }
import ./access
import ./account { name_of }
import ./ledger { Stamp }
import ./paste_plan { Preview, Question, next_number, plan_paste }
import ./roles { Supervisor }
import ./state { Paste, State, stamp_of }

// `answered` has an earlier preview's questions. Those that are still asked keep their choices.
export query preview(
  supervisor: Supervisor,
  now: Now,
  db: State,
  id: Int,
  text: Text,
  answered: List<Question> = [],
) -> Preview {
  stamp = Stamp { user_id: User.of_staff(supervisor).id, minute: minutes.containing(now) }
  plan_paste(db, id, text, answered, stamp).preview()
}

// The supervisor's choices are those in the preview that they saw.
export mutation save(
  _: Supervisor,
  edit db: State,
  edit tx: Tx,
  id: Int,
  text: Text,
  seen: Seen<Preview>,
) {
  stamp = stamp_of(tx)
  plan = plan_paste(db, id, text, seen.value.questions, stamp)
  seen.check_unchanged(plan.preview())
  if seen.value.effects is none {
    fail calls.invalid("Choose whether to strike out or keep each typed movement.")
  }

  times = plan.parts.flat_map(part => part.fresh.map(movement => movement.minute))
  (some(first), some(last)) = (times.min(), times.max()) else return
  typed_struck = seen.value.questions.count(question => question.choice is some(:strike))
  paste = Paste { made: stamp, added: times.size, first, last, typed_struck }
  db.pastes.insert((id, next_number(db, id)), paste)
  for part in plan.parts {
    if part.after != part.before { db.ledgers.put(part.key, part.after) }
  }
}

pub data ListedPaste {
  key number: Int,
  author: Text,
  entered: Minute,
  added: Int,
  first: Minute,
  last: Minute,
  typed_struck: Int,
  undone_by: Text?,
}

pub ListedPaste is fields.Fields

// The newest comes first.
export query list(_: Supervisor, db: State, id: Int) -> List<ListedPaste> {
  db.pastes.all().under(id).reversed().to_list().map(((key, paste)) => ListedPaste {
    number: key.1,
    author: name_of(db, paste.made.user_id),
    entered: paste.made.minute,
    added: paste.added,
    first: paste.first,
    last: paste.last,
    typed_struck: paste.typed_struck,
    undone_by: paste.undone.map(stamp => name_of(db, stamp.user_id)),
  })
}

// A paste only changes by being undone, so its number says all that the supervisor saw.
export mutation undo(_: Supervisor, edit db: State, edit tx: Tx, id: Int, number: Int) {
  _ = access.stocktake_to_change(db, id)
  paste = db.pastes.get((id, number)) else fail calls.not_found("There's no such paste.")
  if paste.undone is not none { fail calls.invalid("That paste has already been undone.") }
  stamp = stamp_of(tx)
  db.pastes.put((id, number), Paste { ..paste, undone: stamp })
  for key in db.ledgers.all().under(id).keys() {
    var kept = db.ledgers.get(key) else never
    if kept.entries.any(entry => entry.stands_from(number)) {
      kept.undo_paste(number, stamp)
      db.ledgers.put(key, kept)
    }
  }
}

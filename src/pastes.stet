// Pasting the till's sales into a stocktake.
import calls
import calls { Seen }
import server/backend { Now, Tx, User }
import ../share/minutes
import ./ledger { Stamp }
import ./paste_plan { Answer, Preview, answers_in, next_number, plan_paste }
import ./roles { Supervisor }
import ./state { Paste, State, stamp_of }

// An answer to something that isn't asked is ignored.
export query preview(
  supervisor: Supervisor,
  now: Now,
  db: State,
  id: Int,
  text: Text,
  answers: List<Answer> = [],
) -> Preview {
  stamp = Stamp { user_id: User.of_staff(supervisor).id, minute: minutes.containing(now) }
  plan_paste(db, id, text, answers, stamp).preview()
}

// The supervisor's choices are those in the preview that they saw.
export mutation save(
  _: Supervisor,
  edit db: State,
  edit tx: Tx,
  id: Int,
  text: Text,
  seen: Seen<Preview>,
) {
  stamp = stamp_of(tx)
  plan = plan_paste(db, id, text, answers_in(seen.value), stamp)
  seen.check_unchanged(plan.preview())
  if seen.value.effects is none {
    fail calls.invalid("Choose whether to strike out or keep each typed movement.")
  }

  times = plan.parts.flat_map(part => part.fresh.map(movement => movement.minute))
  (some(first), some(last)) = (times.min(), times.max()) else return
  typed_struck = seen.value.questions.count(question => question.choice is some(:strike))
  paste = Paste { made: stamp, added: times.size, first, last, typed_struck }
  db.pastes.insert((id, next_number(db, id)), paste)
  for part in plan.parts {
    if part.after != part.before { db.ledgers.put(part.key, part.after) }
  }
}

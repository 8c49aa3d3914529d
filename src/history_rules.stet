// What `State.rules` asks of each change to a ledger's entries, and to the record of a paste.
import ./ledger { Entry, Restoring, Stamp }
import ./state { Paste }

// `stamp` says who is making the change, and when.
pub fn is_honest(before: [Entry], after: [Entry], stamp: Stamp, is_supervisor: Bool) -> Bool {
  claim result
    == (after.size >= before.size and every position, entry in after {
      if position < before.size {
        may_become(before[position], entry, stamp, is_supervisor)
      } else {
        may_add(entry, stamp, is_supervisor)
      }
    })

  if after.size < before.size { return false }
  for position, entry in before {
    if not may_become(entry, after[position], stamp, is_supervisor) { return false }
  }

  after[before.size..].all(entry => may_add(entry, stamp, is_supervisor))
}

fn may_become(entry: Entry, changed: Entry, stamp: Stamp, is_supervisor: Bool) -> Bool {
  may_strike = entry.can_be_struck() and (is_supervisor or entry.made.user_id == stamp.user_id)
  may_undo = may_strike and is_supervisor and entry.paste is not none
  changed == entry
    or (may_strike and changed == Entry { ..entry, struck: stamp })
    or (may_undo and changed == Entry { ..entry, struck: stamp, is_undone: true })
    or (is_supervisor and is_restoring(entry, changed, stamp))
}

// The strike isn't erased, but joins those that were taken back before.
fn is_restoring(entry: Entry, changed: Entry, stamp: Stamp) -> Bool {
  struck = entry.struck else return false
  (restorings, earlier) = (changed.restorings, entry.restorings.size)
  entry.fact is :moved(_)
    and changed == Entry { ..entry, struck: none, is_undone: false, restorings }
    and restorings.size - 1 == earlier
    and restorings[..earlier] == entry.restorings
    and restorings[earlier] == Restoring { struck, restored: stamp }
}

fn may_add(entry: Entry, stamp: Stamp, is_supervisor: Bool) -> Bool {
  if entry.made != stamp or entry.struck is not none or entry.is_undone { return false }
  if not entry.restorings.is_empty() { return false }
  if entry.paste is not none and not is_supervisor { return false }
  match entry.fact {
    :counted(count) => count.minute <= stamp.minute
    :moved(movement) => movement.minute <= stamp.minute
    :accepted(_) | :recount_asked(_) => is_supervisor
    :sent_back(_) => true
  }
}

pub fn is_honest_paste(before: read Paste?, after: read Paste?, stamp: Stamp) -> Bool {
  paste = after else return false
  was = before else return paste.made == stamp and paste.undone is none
  was.undone is none and paste == Paste { ..was, undone: stamp }
}

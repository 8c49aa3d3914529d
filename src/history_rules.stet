// What `State.rules` asks of each change to a ledger's entries.
import ./ledger { Entry, Stamp }

// `stamp` says who is making the change, and when.
pub fn is_honest(before: [Entry], after: [Entry], stamp: Stamp, is_supervisor: Bool) -> Bool {
  claim result
    == (after.size >= before.size and every position, entry in after {
      if position < before.size {
        may_become(before[position], entry, stamp, is_supervisor)
      } else {
        may_add(entry, stamp, is_supervisor)
      }
    })

  if after.size < before.size { return false }
  for position, entry in before {
    if not may_become(entry, after[position], stamp, is_supervisor) { return false }
  }

  after[before.size..].all(entry => may_add(entry, stamp, is_supervisor))
}

fn may_become(entry: Entry, changed: Entry, stamp: Stamp, is_supervisor: Bool) -> Bool {
  may_strike = entry.can_be_struck() and (is_supervisor or entry.made.user_id == stamp.user_id)
  changed == entry or (may_strike and changed == Entry { ..entry, struck: stamp })
}

fn may_add(entry: Entry, stamp: Stamp, is_supervisor: Bool) -> Bool {
  if entry.made != stamp or entry.struck is not none { return false }
  match entry.fact {
    :counted(count) => count.minute <= stamp.minute
    :moved(movement) => movement.minute <= stamp.minute
    :accepted(_) | :recount_asked(_) => is_supervisor
    :sent_back(_) => true
  }
}

// What it takes for a paste's plan to be right. Only claims use this.
part of paste_plan

pub spec fn has_each_item_once(parts: [Part]) -> Bool {
  every later in 0..parts.size {
    every earlier in 0..later { parts[earlier].key != parts[later].key }
  }
}

spec fn Part.is_from(self, tally: Tally) -> Bool {
  paste_comparison.are_just_the_new(@fresh, tally, @before.entries)
    and @fresh.size + @already_there == tally.by_key.size
}

// It begins with what's saved, adds each new movement, and applies none twice.
pub spec fn Part.is_sound(self, db: State, stamp: Stamp) -> Bool {
  access.ledger_of(db, @key) returns saved
    and @before == saved
    and @after.has_added(@before, @fresh, next_number(db, @key.0), stamp)
    and history_rules.is_honest(@before.entries, @after.entries, stamp, is_supervisor: true)
    and (not till.has_none_twice(@before.entries) or till.has_none_twice(@after.entries))
    and @follows_its_choices()
}

// It asks about just the typed movements that look like a new one. Those that the supervisor chose
// are struck out, and no other entry is touched.
spec fn Part.follows_its_choices(self) -> Bool {
  every position, entry in @before.entries {
    is_asked = @questions.any(it => it.position == position)
    is_struck = @questions.any(it => it.position == position and it.choice is some(:strike))
    is_asked == lookalikes.resembles_any(entry, @fresh)
      and @after.entries.get(position) is some(kept)
      and if is_struck { kept.struck is not none } else { kept == entry }
  }
}

// It counts every new movement, and has every question. Once those are answered, it names just the
// accepted results that are altered, and just the items that newly need a recount.
pub spec fn Preview.tells_of(self, parts: [Part]) -> Bool {
  @new == parts.sum(part => part.fresh.size)
    and @questions == parts.flat_map(part => part.questions)
    and match @effects {
      none => any question in @questions { question.choice is none }
      some(effects) => (every question in @questions { question.choice is not none })
        and effects.sent_back == parts.filter(alters_accepted).map(part => part.named())
        and effects.to_recount == parts.filter(newly_clashes).map(part => part.named())
    }
}

spec fn alters_accepted(part: Part) -> Bool {
  part.before.review is :accepted(_) and part.after.outcome() != part.before.outcome()
}

spec fn newly_clashes(part: Part) -> Bool {
  part.before.outcome() is not :clash and part.after.outcome() is :clash
}

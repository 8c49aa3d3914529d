// Works out what a paste of the till's sales would do. Its preview and its saving both come from
// this one plan.
part paste_plan_spec

import calls
import fields
import zone { Zone }
import ../share/stock { Movement }
import ./access
import ./history_rules
import ./ledger { Ledger, Stamp }
import ./lookalikes
import ./paste_comparison
import ./paste_comparison { Conflict }
import ./shop_clock
import ./state { ItemKey, State }
import ./till
import ./till { Tally }
import ./till_export { Skipped, at_line, read_export }
import ./wording { describe }

// What becomes of a typed movement that looks like one of the till's.
pub type Choice = strike | keep

pub data Question {
  item_id: Text,
  item: Text,
  position: Int,
  typed: Movement,
  till: Movement,
  choice: Choice?,
}

pub Question is fields.Fields

pub data Named { key id: Text, name: Text }
pub data Effects { sent_back: List<Named>, to_recount: List<Named> }

// Any change to this holds a paste up, so it has no results' figures. There are no `effects` until
// every question has its choice.
pub data Preview {
  new: Int,
  already_there: Int,
  skipped: Skipped,
  questions: List<Question>,
  effects: Effects?,
}

// What the paste does to one item.
pub data Part {
  key: ItemKey,
  name: Text,
  fresh: List<Movement>,
  already_there: Int,
  questions: List<Question>,
  before: Ledger,
  after: Ledger,
}

pub data PastePlan { parts: List<Part>, skipped: Skipped }

pub fn plan_paste(db: State, id: Int, text: Str, answered: [Question], stamp: Stamp) -> PastePlan {
  claim if succeeds { db.stocktakes.row(id)?.is_open == true }
  claim if succeeds {
    every part in result.parts { part.key.0 == id and part.is_sound(db, stamp) }
  }

  claim if succeeds { has_each_item_once(result.parts) }

  // It has all that the export has, and nothing else.
  claim if succeeds {
    read_export(db, id, text, now: stamp.minute) returns pasted
      and (every key, _ in pasted.tallies { result.parts.any(part => part.key == key) })
      and every part in result.parts {
        pasted.tallies.get(part.key) is some(own) and part.is_from(own)
      }
  }

  shop_zone = shop_clock.load(access.stocktake_to_change(db, id).zone)
  found = read_export(db, id, text, now: stamp.minute)
  choices = Map.of(answered, it => ((it.item_id, it.position), it.choice))
  var parts = List<Part>()
  for key, tally in found.tallies {
    invariant has_each_item_once(parts) and every part in parts { not _rest.has(part.key) }

    parts.push(plan_part(db, key, tally, choices, shop_zone, stamp))
  }

  PastePlan { parts, skipped: found.skipped }
}

fn plan_part(
  db: State,
  key: ItemKey,
  tally: Tally,
  choices: Map<(Text, Int), Choice?>,
  shop_zone: Zone,
  stamp: Stamp,
) -> Part {
  proved require tally.is_over_by(stamp.minute)
  claim if succeeds {
    result.key == key and result.is_from(tally) and result.is_sound(db, stamp)
  }

  (name, before) = (access.item(db, key).name, access.ledger_of(db, key))
  fresh = paste_comparison.new_movements(tally, before.entries, shop_zone) catch conflict {
    fail refusal_for(conflict, name, shop_zone)
  }

  questions = lookalikes.of_paste(fresh, before.entries).map(found => Question {
    item_id: key.1,
    item: name,
    position: found.position,
    typed: found.typed,
    till: found.till,
    choice: choices.get((key.1, found.position)) else none,
  })

  doubles = Set.of(questions.filter(it => it.choice is some(:strike)).map(it => it.position))
  var after = copy before
  overlapping = paste_comparison.overlapping(tally, fresh)
  after.add_paste(next_number(db, key.0), fresh, overlapping, doubles, stamp)
  Part { key, name, fresh, already_there: tally.by_key.size - fresh.size, questions, before, after }
}

pub fn next_number(db: State, id: Int) -> Int { db.pastes.count_under(id) + 1 }

fn refusal_for(conflict: Conflict, item: Str, shop_zone: Zone) -> calls.CallError {
  Conflict { pasted, earlier } = conflict
  day = shop_clock.day_at(pasted.movement.minute, shop_zone)
  earlier_day = shop_clock.day_at(earlier.minute, shop_zone)
  (now_has, had) = (describe(pasted.movement, shop_zone), describe(earlier, shop_zone))
  receipt = "For “{item}”, receipt {pasted.movement.reference}"
  at_line(
    pasted.line,
    if day == earlier_day {
      "{receipt} on {day} has {now_has}, but an earlier paste has {had}. If that one is wrong, strike it out first."
    } else {
      "{receipt} has {now_has} on {day}, but {had} on {earlier_day} has been restored, and may be the same one under another time zone. Strike that one out first, and restore it afterwards if it's separate."
    },
  )
}

pub fn PastePlan.preview(self) -> Preview {
  // `pastes.save` proves that its plan meets this condition.
  claim if @parts.all(part => part.sends_back() == alters_accepted(part)) {
    result.tells_of(@parts)
  }

  questions = @parts.flat_map(part => part.questions)
  effects = Effects {
    sent_back: @parts.filter(part => part.sends_back()).map(part => part.named()),
    to_recount: @parts.filter(part => part.forces_recount()).map(part => part.named()),
  }

  Preview {
    new: @parts.sum(part => part.fresh.size),
    already_there: @parts.sum(part => part.already_there),
    skipped: @skipped,
    effects: if questions.all(question => question.choice is not none) { effects } else { none },
    questions,
  }
}

fn Part.sends_back(self) -> Bool { @after.review != @before.review }

fn Part.forces_recount(self) -> Bool {
  @after.outcome() is :clash and @before.outcome() is not :clash
}

fn Part.named(self) -> Named { Named { id: @key.1, name: @name } }

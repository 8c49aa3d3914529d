// All that has been recorded about one item in one stocktake, and what it comes to.
part ledger_lemmas

import calls
import server/store
import ../share/minutes { Minute }
import ../share/stock { Count, Movement }
import ./rolling
import ./till

// Who did something in the app, and when. That can be long after the count or the sale itself.
pub data Stamp { user_id: Text, minute: Minute }

pub type Reason = Text where it.char_count() <= 200, "Keep this to 200 characters."

pub type Fact =
  | counted(Count)
  | moved(Movement)
  | recount_asked(Reason)
  | accepted(Int)
  | sent_back(Int)

// A strike that was taken back.
pub data Restoring { struck: Stamp, restored: Stamp }

pub data Entry {
  fact: Fact,
  made: Stamp,
  struck: Stamp? = none,
  paste: Int? = none,                // For a till movement, the number of the paste that added it.
  is_undone: Bool = false,           // It was struck out by undoing that paste, and not singly.
  restorings: List<Restoring> = [],  // The oldest comes first.
}

pub type Entries = List<Entry> where it.size <= rolling.most_movements

// A till movement that a paste found already there, on a receipt that the paste added to. The
// entries only say what each paste added, and restoring needs to know all that it had: two minutes
// of a receipt that came in one paste are two sales, and not two versions of one.
pub data Overlap { paste: Int, movement: Movement }

pub type Outcome = uncounted | recount_asked | clash | figure(Int)

// A result that's sent back remembers the figure that had been accepted.
pub type Review = undecided | accepted(Int) | sent_back(Int)

// Only this module can change a Ledger. It has its own copy of the official moment, so that the
// rule below is about one row, and no Ledger that breaks it can be made or saved.
pub type Ledger {
  pub readonly moment: Minute,
  pub readonly entries: Entries = [],
  pub readonly review: Review = :undecided,
  pub readonly overlaps: List<Overlap> = [],
}
  // An accepted result is the one that the entries give now, and is never below zero.
  claim if @review is :accepted(figure) {
    outcome_of(@entries, @moment) == :figure(figure) and figure >= 0
  }
  // Whatever alters an accepted result sends it back, be it a count, a movement, a strike, a paste,
  // an undo, a restoring or a moved moment. Nothing else but a decision changes a review, so one
  // that's sent back stays so.
  claim every method except [accept, ask_for_recount] {
    if old @review is :accepted(was) and @outcome() != old @outcome() {
      @review == :sent_back(was) and @entries.last()?.fact == :sent_back(was)
    } else {
      @review == old @review
    }
  }
  claim every pub method except [move_moment] { @moment == old @moment }
  claim every method except [add_paste] { @overlaps == old @overlaps }
  // Counts stay in order, so the one that was entered last is also the one that was made last.
  claim every pub method {
    if old @has_counts_in_order() { @has_counts_in_order() }
  }
  // A request for a recount outlasts everything but a new count.
  claim every pub method except [add_count] {
    if old @outcome() is :recount_asked {
      @outcome() is :recount_asked and @open_request() == old @open_request()
    }
  }
  // No series of counts and strikes gets round the rule that a recount is made after its request.
  claim every pub method {
    if old @has_fresh_recounts() { @has_fresh_recounts() }
  }
  // However pastes repeat or overlap, and whatever is restored, no till movement is applied twice.
  claim every pub method {
    if till.has_none_twice(old @entries) { till.has_none_twice(@entries) }
  }

pub Ledger is store.Row

pub fn Ledger.new(moment: Minute) -> Ledger {
  claim result.moment == moment and result.entries.is_empty() and result.review is :undecided
  claim result.has_counts_in_order() and result.has_fresh_recounts()

  Ledger { moment }
}

// ## What the entries come to

pub fn Ledger.outcome(self) -> Outcome { outcome_of(@entries, @moment) }

pub fn Ledger.movements(self) -> List<Movement> {
  claim result
    == @entries.flat_map(entry => if entry is Entry { fact: :moved(movement), struck: none, .. } {
      [movement]
    } else {
      []
    })

  movements_of(@entries)
}

// The newest count that hasn't been struck out, even if a recount has been asked for since.
pub fn Ledger.last_count(self) -> (Count, Stamp)? {
  claim match result {
    none => not @entries.any(is_standing_count)
    some((count, made)) => any position, entry in @entries {
      entry.stands_as(:counted(count), made) and @has_no_count_after(position)
    }
  }

  entry = try @entries.last_where(it => it.struck is none and it.fact is :counted(_))
  :counted(count) = entry.fact else return none
  (count, entry.made)
}

// The request for a recount that no count has answered yet.
pub fn Ledger.open_request(self) -> (Text, Stamp)? {
  claim (result is not none) == (@outcome() is :recount_asked)

  entry = try @entries.last_where(is_count_or_request)
  :recount_asked(reason) = entry.fact else return none
  (reason, entry.made)
}

fn is_count_or_request(entry: Entry) -> Bool {
  entry.struck is none and entry.fact is :counted(_) | :recount_asked(_)
}

fn outcome_of(entries: Entries, moment: Minute) -> Outcome {
  newest = entries.last_where(is_count_or_request) else return :uncounted
  :counted(count) = newest.fact else return :recount_asked
  movements = movements_of(entries)
  if rolling.has_clash(count, movements) { return :clash }
  :figure(rolling.figure(count, movements, moment))
}

fn movements_of(entries: [Entry]) -> List<Movement> { entries.filter_map(standing_movement) }

fn standing_movement(entry: Entry) -> Movement? {
  if entry.struck is none and entry.fact is :moved(movement) { movement } else { none }
}

pub fn Entry.standing_typed(self) -> Movement? {
  if @paste is none { standing_movement(self) } else { none }
}

pub fn Entry.standing_till(self) -> Movement? {
  if @struck is none { @till_movement() } else { none }
}

// It may have been struck out.
pub fn Entry.till_movement(self) -> Movement? {
  if @paste is not none and @fact is :moved(movement) { movement } else { none }
}

// ## What staff do

pub fn Ledger.add_count(edit self, count: Count, stamp: Stamp) {
  spec is_older = old @last_count() is some((last, _)) and count.minute < last.minute
  spec is_stale = old @open_request() is some((_, asked)) and count.minute < asked.minute
  claim fails == (is_older or is_stale)
  claim if succeeds {
    @last_count() == some((count, stamp)) and @outcome() is :figure(_) | :clash
  }

  claim if succeeds {
    @records(old @entries + [Entry { fact: :counted(count), made: stamp }], stamp)
  }

  claim if fails { self == old self }

  if @last_count() is some((last, _)) and count.minute < last.minute {
    fail calls.invalid("This item has a later count. If that one is wrong, strike it out first.")
  }

  if @open_request() is some((_, asked)) and count.minute < asked.minute {
    fail calls.invalid("A recount was asked for after that time. Please count it again now.")
  }

  @revise(@entries + [Entry { fact: :counted(count), made: stamp }], @moment, stamp)
}

pub fn Ledger.add_movement(edit self, movement: Movement, stamp: Stamp) {
  claim @movements() == (old @movements()) + [movement]
  claim @records(old @entries + [Entry { fact: :moved(movement), made: stamp }], stamp)

  @revise(@entries + [Entry { fact: :moved(movement), made: stamp }], @moment, stamp)
}

pub fn Entry.can_be_struck(self) -> Bool { @struck is none and @fact is :counted(_) | :moved(_) }

pub fn Ledger.strike(edit self, position: Int, stamp: Stamp) {
  spec was = old @entries
  claim succeeds
    == (was.get(position) is some(entry)
      and entry.struck is none
      and entry.fact is :counted(_) | :moved(_))
  claim if succeeds {
    @records(was.with_item_at(position, Entry { ..was[position], struck: stamp }), stamp)
  }

  claim if fails { self == old self }

  if not (0 <= position < @entries.size and @entries[position].can_be_struck()) {
    fail calls.invalid("That has already been struck out, or isn't a count or a movement.")
  }

  var entries = copy @entries
  entries[position].struck = stamp
  @revise(entries, @moment, stamp)
}

// The ledger has just these entries, and perhaps a notice that they sent its result back.
spec fn Ledger.records(self, entries: [Entry], stamp: Stamp) -> Bool {
  @entries == entries
    or (@entries.last() is some(notice)
      and notice.fact is :sent_back(was)
      and @entries == entries + [Entry { fact: :sent_back(was), made: stamp }])
}

// Everything that can alter a result comes through here.
fn Ledger.revise(edit self, take entries: Entries, moment: Minute, stamp: Stamp) {
  // An accepted result goes back to the supervisor exactly when it's altered, and then stays there.
  claim if old @review is :accepted(was) and outcome_of(entries, moment) != :figure(was) {
    @review == :sent_back(was)
  } else {
    @review == old @review
  }

  if @review is :accepted(was) and outcome_of(entries, moment) != :figure(was) {
    notice = Entry { fact: :sent_back(was), made: stamp }
    self = Ledger { ..self, moment, entries: entries + [notice], review: :sent_back(was) }
  } else {
    self = Ledger { ..self, moment, entries }
  }
}

// ## What a supervisor does

pub fn Ledger.move_moment(edit self, moment: Minute, stamp: Stamp) {
  claim @moment == moment and @records(old @entries, stamp)

  @revise(@entries, moment, stamp)
}

// `movements` are the paste's new ones, and each of `overlapping` is kept as an Overlap. `doubles`
// has the positions of the typed movements to strike out. It's all one revision, so parts that
// cancel out send nothing back.
pub fn Ledger.add_paste(
  edit self,
  paste: Int,
  movements: [Movement],
  overlapping: [Movement],
  doubles: Set<Int>,
  stamp: Stamp,
) {
  proved require till.adds_no_duplicate(movements, @entries)
  claim @has_added(old self, movements, paste, stamp)
  claim @overlaps == old @overlaps + overlapping.map(movement => Overlap { paste, movement })
  claim every position, entry in old @entries {
    is_double = doubles.has(position) and entry.standing_typed() is not none
    @entries.get(position) == if is_double { Entry { ..entry, struck: stamp } } else { entry }
  }

  var entries = List<Entry>()
  for position, entry in @entries {
    is_double = doubles.has(position) and entry.standing_typed() is not none
    entries.push(if is_double { Entry { ..entry, struck: stamp } } else { entry })
  }

  added = movements.map(movement => Entry { fact: :moved(movement), made: stamp, paste })
  @revise(entries + added, @moment, stamp)
  @overlaps += overlapping.map(movement => Overlap { paste, movement })
}

pub fn Entry.stands_from(self, paste: Int) -> Bool {
  @paste == paste and standing_movement(self) is not none
}

pub fn Ledger.undo_paste(edit self, paste: Int, stamp: Stamp) {
  claim @has_undone(old self, paste, stamp)

  entries = @entries.map(entry => if entry.stands_from(paste) {
    Entry { ..entry, struck: stamp, is_undone: true }
  } else {
    entry
  })

  @revise(entries, @moment, stamp)
}

pub fn Entry.can_be_restored(self) -> Bool { @struck is not none and @fact is :moved(_) }

pub fn Ledger.restore(edit self, position: Int, stamp: Stamp) {
  proved require @entries.get(position) is some(entry)
    and entry.can_be_restored()
    and till.restores_no_duplicate(entry, @entries)
  claim @has_restored(old self, position, stamp)

  var entries = copy @entries
  edit entry = entries[position]
  struck = entry.struck.take() else never
  entry.restorings.push(Restoring { struck, restored: stamp })
  entry.is_undone = false
  @revise(entries, @moment, stamp)
}

pub fn Ledger.accept(edit self, stamp: Stamp) {
  claim succeeds
    == (old @outcome() is :figure(figure) and figure >= 0 and old @review is not :accepted(_))
  claim if succeeds {
    @review is :accepted(figure) and old @outcome() == :figure(figure)
  }

  claim if fails { self == old self }

  if @review is :accepted(_) { fail calls.invalid("That result has already been accepted.") }
  :figure(figure) = @outcome() else fail calls.invalid("This item has to be counted first.")
  if figure < 0 {
    fail calls.invalid("Stock can't be below zero, so an entry is wrong or missing.")
  }

  entries = @entries + [Entry { fact: :accepted(figure), made: stamp }]
  self = Ledger { ..self, entries, review: :accepted(figure) }
}

pub fn Ledger.ask_for_recount(edit self, reason: Reason, stamp: Stamp) {
  claim succeeds == (old @outcome() is :figure(_))
  claim if succeeds { @outcome() is :recount_asked and @review is :undecided }
  claim if succeeds {
    @entries == old @entries + [Entry { fact: :recount_asked(reason), made: stamp }]
  }

  claim if fails { self == old self }

  if @outcome() is not :figure(_) {
    fail calls.invalid("This item is already waiting to be counted.")
  }

  entries = @entries + [Entry { fact: :recount_asked(reason), made: stamp }]
  self = Ledger { ..self, entries, review: :undecided }
}

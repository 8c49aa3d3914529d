// Plays generated days of work on the real server and on a plain model, which is written from
// NOTES.md and calls none of the app's code. Times are in minutes after 09:00, when a scene starts.
import calls { Edit, ExportCall, Seen }
import csv
import server/scenarios { TestClient, kill, start, wait }
import ../share/book_choice { BookChoice }
import ../share/status { Status }
import ../share/stock { Kind }
import ./main { play }
import ./paste_plan { Choice }
import ./results { Line }
import ./shop { Shop, accepting, counting, line_of, open_shop, plan_for }
import ./shop_clock { at }
import ./till_shop { paste, previewed, saving, till_text }

// With so few values, times often tie, movements cancel out, and results go below zero.
type Age = Int where 0 <= it <= 8
type Lead = Int where -8 <= it <= 3
type Units = Int where 1 <= it <= 3

type Receipt = Int where 1 <= it <= 6
data TillRow { receipt: Receipt, quantity: Units, age: Age, is_return: Bool }
type TillRows = List<TillRow> where it.size <= 3

type Action =
  | count(quantity: Units, age: Age)
  | log(kind: Kind, quantity: Units, age: Age, is_separate: Bool)
  | paste(rows: TillRows, overlaps_last: Bool, choice: Choice?)
  | undo(number: Units)
  | strike(nth_newest: Units)
  | restore(nth_newest: Units, is_separate: Bool)
  | move_moment(lead: Lead, books: BookChoice?)
  | accept
  | accept_from_old_screen
  | ask_for_recount
  | let_a_minute_pass
  | restart

// A row of the till's, or several added up. A sale's amount is below zero.
data Rung { receipt: Int, amount: Int, minute: Int }

fn Rung.kind(self) -> Kind {
  if @amount < 0 { :sale } else { :refund }
}

fn Rung.shares_receipt(self, other: Rung) -> Bool {
  @receipt == other.receipt and @kind() == other.kind()
}

type Note =
  | count(quantity: Int, minute: Int)
  | change(kind: Kind, amount: Int, minute: Int)
  | till(rung: Rung, paste: Int)
  | struck_singly(rung: Rung)
  | request(minute: Int)
  | other

type Model {
  notes: List<Note> = [],
  struck: Map<Int, Note> = Map(),  // What each struck-out movement was, by its position.
  now: Int = 0,
  moment: Int = -8,
  book: Int? = 40,
  accepted: Int? = none,
  sent_back: Int? = none,
  pastes: List<List<Rung>> = [],  // All that each had, as new or already there.
  undone: List<Int> = [],
  last_rows: List<Rung> = [],
}

// The count or the request that stands, whichever came last.
fn Model.latest(self) -> Note? {
  copy @notes.last_where(note => note is :count(_, _) | :request(_))
}

fn Model.changes_in(self, minute: Int) -> List<Int> {
  @notes.filter_map(note => match note {
    :change(_, amount, at) if at == minute => some(amount)
    :till(rung, _) if rung.minute == minute => some(rung.amount)
    else => none
  })
}

fn Model.has_one_like(self, kind: Kind, amount: Int, minute: Int) -> Bool {
  reach = if kind is :delivery { 60 } else { 0 }
  for other in minute - reach..=minute + reach {
    if @notes.has(:change(kind, amount, other)) { return true }
  }

  @notes.any(note => note is :till(rung, _) and rung.is_near(kind, minute))
}

fn Rung.is_near(self, kind: Kind, minute: Int) -> Bool {
  @kind() == kind and minute - 10 <= @minute <= minute + 10
}

fn Model.rows_for(self, rows: [TillRow], overlaps_last: Bool) -> List<Rung> {
  added = rows.map(row => Rung {
    receipt: row.receipt,
    amount: if row.is_return { row.quantity } else { -row.quantity },
    minute: @now - row.age,
  })

  if overlaps_last { @last_rows + added } else { added }
}

// Returns false if the paste is refused.
fn Model.paste(edit self, rows: [Rung], choice: Choice?) -> Bool {
  wholes = rows.map(row => {
    parts = rows.filter(other => other.shares_receipt(row) and other.minute == row.minute)
    Rung { ..row, amount: parts.sum(it => it.amount) }
  })

  var fresh = List<Rung>()
  for whole in wholes {
    is_there = @notes.any(note => note is :till(rung, _) | :struck_singly(rung) and rung == whole)
    if is_there or fresh.has(whole) { continue }
    if @notes.any(
      note => note is :till(rung, _) and rung.shares_receipt(whole) and not wholes.has(rung)
    ) {
      return false
    }

    fresh.push(whole)
  }

  for position, note in copy @notes {
    if note is :change(kind, _, minute) and fresh.any(rung => rung.is_near(kind, minute)) {
      if choice is none { return false }
      if choice is some(:strike) { @strike(position, leaving: :other) }
    }
  }

  if not fresh.is_empty() { @pastes.push(wholes) }
  for rung in fresh { @notes.push(:till(rung, @pastes.size)) }
  @last_rows = rows
  true
}

fn Model.strike(edit self, position: Int, leaving: Note) {
  if @notes[position] is not :count(_, _) { @struck[position] = @notes[position] }
  @notes[position] = leaving
}

fn Model.struck_position(self, nth_newest: Int) -> Int? {
  positions = @struck.keys().sorted().reversed()
  if positions.is_empty() { none } else { positions[(nth_newest - 1) % positions.size] }
}

// Returns false if it's refused.
fn Model.restore(edit self, position: Int, is_separate: Bool) -> Bool {
  was = copy @struck.get(position) else return false
  if was is :change(kind, amount, minute)
      and not is_separate
      and @has_one_like(kind, amount, minute) {
    return false
  }

  if was is :till(rung, paste) {
    for note in @notes {
      if note is :change(kind, _, minute) and rung.is_near(kind, minute) and not is_separate {
        return false
      }

      if note is :till(other, its_paste) and other.shares_receipt(rung) {
        had_both = [paste, its_paste].any(
          number => @pastes[number - 1].has(rung) and @pastes[number - 1].has(other)
        )
        if other.minute == rung.minute or not had_both { return false }
      }
    }
  }

  @notes[position] = was
  _ = @struck.swap_remove(position)
  true
}

// This walks the clock from the count to the moment, a minute at a time.
fn Model.figure(self) -> Int? {
  some(:count(quantity, counted)) = @latest() else return none
  if not @changes_in(counted).is_empty() { return none }
  var stock = quantity
  for minute in counted..@moment { stock += @changes_in(minute).sum() }
  for minute in @moment..counted { stock -= @changes_in(minute).sum() }
  stock
}

fn Model.status(self) -> Status {
  :count(_, counted) = (@latest() else return :uncounted) else return :recount_asked
  figure = @figure() else return :clash
  if figure < 0 { return :below_zero }
  if @accepted is not none { return :accepted }
  if @sent_back is not none { return :sent_back }
  for minute in counted - 5..=counted + 5 {
    if not @changes_in(minute).is_empty() { return :close_call }
  }

  :ready
}

// The position of a count or a movement that stands.
fn Model.position_of(self, nth_newest: Int) -> Int? {
  var left = nth_newest
  for position, note in reverse @notes {
    if note is :count(_, _) | :change(_, _, _) | :till(_, _) { left -= 1 }
    if left == 0 { return position }
  }

  none
}

// Returns false if the action is refused.
fn Model.apply(edit self, action: Action, is_screen_current: Bool) -> Bool {
  match action {
    :count(quantity, age) => {
      minute = @now - age
      if @latest() is some(:count(_, earliest) | :request(earliest)) and minute < earliest {
        return false
      }

      @notes.push(:count(quantity, minute))
    }
    :log(kind, quantity, age, is_separate) => {
      amount: Int = if kind is :delivery | :refund { quantity } else { -quantity }
      if not is_separate and @has_one_like(kind, amount, @now - age) { return false }
      @notes.push(:change(kind, amount, @now - age))
    }
    :strike(nth_newest) => {
      position = @position_of(nth_newest) else return false
      left: Note = if @notes[position] is :till(rung, _) { :struck_singly(rung) } else { :other }
      @strike(position, leaving: left)
    }
    :restore(nth_newest, is_separate) => {
      position = @struck_position(nth_newest) else return false
      if not @restore(position, is_separate) { return false }
    }
    :paste(rows, overlaps_last, choice) => {
      if not @paste(@rows_for(rows, overlaps_last), choice) { return false }
    }
    :undo(number) => {
      if number > @pastes.size or @undone.has(number) { return false }
      @undone.push(number)
      for position, note in copy @notes {
        if note is :till(_, paste) and paste == number { @strike(position, leaving: :other) }
      }
    }
    :move_moment(lead, books) => if @moment != @now + lead {
      if @book is not none and books is none { return false }
      if books is some(:clear) { @book = none }
      @moment = @now + lead
    }
    :accept | :accept_from_old_screen => {
      figure = @figure() else return false
      if figure < 0 or @accepted is not none { return false }
      if action is :accept_from_old_screen and not is_screen_current { return false }
      (@accepted, @sent_back) = (some(figure), none)
      @notes.push(:other)
    }
    :ask_for_recount => {
      if @figure() is none { return false }
      (@accepted, @sent_back) = (none, none)
      @notes.push(:request(@now))
    }
    :let_a_minute_pass => @now += 1
    :restart => {}
  }

  if @accepted is not none and @accepted != @figure() {
    @sent_back = @accepted.take()
    @notes.push(:other)
  }

  true
}

fn clock(minute: Int) -> Text {
  "{(9 + minute.floor_div(60)).zero_pad(2)}:{minute.floor_mod(60).zero_pad(2)}"
}

// A 500 would mean that a mutation had left it to `State.rules` to refuse.
fn is_taken<T: Owned>(sender: TestClient, call: ExportCall<T>) -> Bool {
  status = sender.post_call(call).status()
  expect status < 500
  status == 200
}

fn is_pasted(shop: Shop, rows: [Rung], choice: Choice?) -> Bool {
  lines = rows.map(row => "R{row.receipt},{clock(row.minute)},M1,{-row.amount}")
  text = till_text(lines.map(line => line[..]))
  seen = previewed(shop, text, choice) catch refusal {
    expect refusal.message.contains("but an earlier paste has")
    return false
  }

  before = line_of(shop.sue, shop.milk).status
  if not is_taken(shop.sue, saving(text, seen)) { return false }
  after = line_of(shop.sue, shop.milk).status
  effects = seen.effects else panic("saved with a choice left open")
  expect effects.sent_back.is_empty() != (before is :accepted and after is not :accepted)
  expect effects.to_recount.is_empty() != (after.needs_recount() and not before.needs_recount())
  true
}

fn perform(shop: Shop, action: Action, model: Model, old_screen: Line) -> Bool {
  Shop { sue, ann, milk, .. } = shop
  match action {
    :count(quantity, age) => is_taken(ann, counting(milk, quantity, clock(model.now - age)))
    :log(kind, quantity, age, is_separate) => {
      when = at(clock(model.now - age))
      is_taken(ann, Server.entries.log(1, milk, kind, quantity, when, "", is_separate))
    }
    :strike(nth_newest) => {
      position = model.position_of(nth_newest) else 1  // That's the first acceptance.
      author = if model.notes.get(position) is some(:till(_, _)) { sue } else { ann }
      is_taken(author, Server.entries.strike(1, milk, position))
    }
    :restore(nth_newest, is_separate) => {
      position = model.struck_position(nth_newest) else 0  // That's the first count.
      is_taken(sue, Server.restoring.restore(1, milk, position, is_separate))
    }
    :paste(rows, overlaps_last, choice) =>
      is_pasted(shop, model.rows_for(rows, overlaps_last), choice)
    :undo(number) => is_taken(sue, Server.pastes.undo(1, number))
    :move_moment(lead, books) => {
      change = Edit.of(plan_for(clock(model.moment)), plan_for(clock(model.now + lead)))
      is_taken(sue, Server.stocktakes.replan(1, change, books))
    }
    :accept => is_taken(sue, accepting(line_of(sue, milk)))
    :accept_from_old_screen => is_taken(sue, accepting(old_screen))
    :ask_for_recount => {
      is_taken(sue, Server.decisions.ask_for_recount(1, Seen.of(line_of(sue, milk)), ""))
    }
    :let_a_minute_pass => {
      wait(1m)
      true
    }
    :restart => {
      kill()
      start([])
      true
    }
  }
}

fn expect_to_agree(shop: Shop, model: Model) {
  working = shop.ann.send(Server.history.of_item(1, shop.milk))
  expect working.line.status == model.status() and working.line.figure == model.figure()
  expect working.line.was_accepted_as == model.sent_back
  expect working.events.size == model.notes.size
  for event in working.events {
    expect (event.fact is :moved(_) and event.struck_by is not none)
      == model.struck.has(event.position)
  }

  expect line_of(shop.sue, shop.milk).book == model.book
  if model.accepted is not none and model.now < model.moment {
    expect not is_taken(shop.sue, Server.report.as_csv(1))
  } else {
    rows = csv.rows(shop.sue.send(Server.report.as_csv(1)), ',')
    expect rows[1..].map(row => row[8].to_int()) == [none, model.accepted]
  }
}

// Each day begins with an accepted result, since chance would seldom get that far.
const opening: List<Action> = [:count(2, 6), :accept]

type Day = List<Action> where 12 <= it.size <= 24

fn play_day(day: [Action]) {
  play(() => {
    var model = Model {}
    shop = open_shop(clock(model.moment))
    var old_screen = line_of(shop.sue, shop.milk)  // This is always one action behind.
    for action in opening + day {
      current = line_of(shop.sue, shop.milk)
      was_taken = perform(shop, action, model, old_screen)
      expect was_taken == model.apply(action, is_screen_current: old_screen == current)
      expect_to_agree(shop, model)
      old_screen = current
    }
  })
}

test "the server agrees with a plain model of the rules" (day: Day) with scenarios {
  set_time_limit(5m)
  play_day(day)
}

// Chance would seldom paste a receipt again while its first version is struck out.
test "it agrees after a paste has been undone and made again" (
  rows: TillRows,
  again: TillRows,
  day: Day,
) with scenarios {
  set_time_limit(5m)
  pasted_twice: List<Action> = [
    :paste(rows, false, :keep),
    :undo(1),
    :paste(again, each(false, true), :keep),
    :restore(1, true),
  ]
  play_day(pasted_twice + day)
}

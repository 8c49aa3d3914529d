import ./rolling { delivery, sale }

fn ann_at(minute: Minute = 300) -> Stamp { Stamp { user_id: "ann", minute } }

// The official moment is minute 100. A count of 40 at 150 and a sale of 3 at 120 make 43.
fn accepted_as_43() -> Ledger {
  var ledger = Ledger(100)
  ledger.add_count(Count { quantity: 40, minute: 150 }, ann_at())
  ledger.add_movement(sale(3, 120), ann_at())
  ledger.accept(ann_at())
  expect ledger.review == :accepted(43)
  ledger
}

test "a late entry that alters the result sends it back, even if another then cancels it" {
  var ledger = accepted_as_43()
  ledger.add_movement(sale(2, 130), ann_at())
  expect ledger.review == :sent_back(43) and ledger.outcome() == :figure(45)
  ledger.add_movement(delivery(2, 131), ann_at())
  expect ledger.review == :sent_back(43) and ledger.outcome() == :figure(43)
}

test "trading on, and a second count that agrees, leave a result accepted" {
  var ledger = accepted_as_43()
  ledger.add_movement(sale(7, 99), ann_at())
  ledger.add_movement(sale(2, 160), ann_at())
  ledger.add_count(Count { quantity: 38, minute: 170 }, ann_at())
  expect ledger.review == :accepted(43)
}

test "a late sale in the count's minute forces a recount, until it's struck out" {
  var ledger = accepted_as_43()
  ledger.add_movement(sale(1, 150), ann_at())
  expect ledger.review == :sent_back(43) and ledger.outcome() == :clash
  expect ledger.accept(ann_at()) fails _
  ledger.strike(3, ann_at())
  expect ledger.outcome() == :figure(43)
}

test "striking out an entry or moving the moment sends a result back" {
  var struck = accepted_as_43(), moved = accepted_as_43()
  struck.strike(each(0, 1), ann_at())
  expect struck.review == :sent_back(43)
  moved.move_moment(120, ann_at())
  expect moved.review == :accepted(43)
  moved.move_moment(121, ann_at())
  expect moved.review == :sent_back(43) and moved.outcome() == :figure(40)
}

test "only a fresh count answers a request for a recount" {
  var ledger = accepted_as_43()
  ledger.ask_for_recount("Check the stockroom", ann_at(200))
  expect ledger.strike(each(-1, 2, 3, 4), ann_at()) fails _
  expect ledger.add_count(Count { quantity: 40, minute: 199 }, ann_at()) fails _
  ledger.add_count(Count { quantity: 50, minute: 200 }, ann_at())
  expect ledger.outcome() == :figure(53) and ledger.review == :undecided
  ledger.strike(4, ann_at())
  expect ledger.outcome() == :recount_asked
}

test "a request for a recount outlasts a movement, a moved moment and a strike of the old count" {
  var ledger = accepted_as_43()
  ledger.ask_for_recount("Check the stockroom", ann_at(200))
  ledger.add_movement(sale(1, 150), ann_at())
  ledger.move_moment(160, ann_at())
  ledger.strike(0, ann_at())
  expect ledger.outcome() == :recount_asked
  expect ledger.add_count(Count { quantity: 40, minute: 199 }, ann_at()) fails _
}

test "an older count doesn't replace a newer one" {
  var ledger = accepted_as_43()
  expect ledger.add_count(Count { quantity: 9, minute: 149 }, ann_at()) fails _
}

test "of two counts in one minute the second stands, and striking it out brings back the first" {
  var ledger = accepted_as_43()
  ledger.add_count(Count { quantity: 9, minute: 150 }, ann_at())
  expect ledger.outcome() == :figure(12)
  ledger.strike(3, ann_at())
  expect ledger.outcome() == :figure(43) and ledger.review == :sent_back(43)
}

test "a result of zero can be accepted, and one below it can't" {
  var ledger = accepted_as_43()
  ledger.add_movement(delivery(44, 130), ann_at())
  expect ledger.accept(ann_at()) fails e and e.message.contains("below zero")
  ledger.add_movement(sale(1, 135), ann_at())
  ledger.accept(ann_at())
  expect ledger.review == :accepted(0)
}

test "a paste or an undo sends a result back only if, as a whole, it alters it" {
  var ledger = accepted_as_43()
  ledger.add_paste(
    1,
    [sale(2, 130), delivery(2, 131)],
    overlapping: [],
    doubles: Set<Int>(),
    ann_at(),
  )
  ledger.add_paste(2, [sale(1, 119), sale(2, 121)], overlapping: [], doubles: Set.of([1]), ann_at())
  ledger.undo_paste(1, ann_at())
  expect ledger.review == :accepted(43) and ledger.movements() == [sale(1, 119), sale(2, 121)]
  ledger.undo_paste(2, ann_at())
  expect ledger.review == :sent_back(43) and ledger.outcome() == :figure(40)
}

test "an undo passes over a movement that was struck out singly" {
  var ledger = Ledger(100)
  ledger.add_paste(1, [sale(1, 110), sale(2, 120)], overlapping: [], doubles: Set<Int>(), ann_at())
  ledger.strike(0, ann_at(301))
  ledger.undo_paste(1, ann_at(302))
  expect ledger.entries.map(entry => entry.struck?.minute) == [301, 302]
  expect ledger.entries.map(entry => entry.is_undone) == [false, true]
}

test "a paste's overlaps outlast each decision, and a result that's sent back" {
  var ledger = accepted_as_43()
  ledger.add_paste(1, [sale(1, 110)], overlapping: [sale(2, 109)], doubles: Set<Int>(), ann_at())
  ledger.accept(ann_at())
  ledger.undo_paste(1, ann_at())
  ledger.ask_for_recount("", ann_at())
  ledger.move_moment(101, ann_at())
  expect ledger.overlaps == [Overlap { paste: 1, movement: sale(2, 109) }]
}

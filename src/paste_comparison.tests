import ./ledger { Restoring }
import ./shop_clock
import ./till { by_sue, from_till, sold, typed }

// New York's first midnight of 1970 was at minute 300.
fn verdict(movement: Movement, earlier: Entry) -> Text {
  var tally = Tally()
  expect tally.add(Pasted { line: 2, movement })
  new_york = shop_clock.load("America/New_York")
  fresh = new_movements(tally, [earlier], new_york) catch _conflict { return "refused" }
  if fresh.is_empty() { "there" } else { "new" }
}

test "an equal till movement is already there, unless an undo struck it out" {
  (earlier, again) = (from_till(sold("R1", 2, 400)), sold("r1", 2, 400))
  expect verdict(again, earlier) == "there"
  expect verdict(again, Entry { ..earlier, struck: by_sue }) == "there"
  expect verdict(again, Entry { ..earlier, struck: by_sue, is_undone: true }) == "new"
  expect verdict(again, typed(again)) == "new"
}

test "a receipt that differs is refused while the first stands, on that day of the shop's" {
  earlier = from_till(sold("R1", 2, 400))
  for changed in [sold("r1", 3, 400), sold("R1", 2, 300), sold("R1", 2, 1739)] {
    expect verdict(changed, earlier) == "refused"
    expect verdict(changed, Entry { ..earlier, struck: by_sue }) == "new"
  }

  returned = Movement { ..sold("R1", 2, 400), kind: :refund }
  for other in [sold("R1", 2, 299), sold("R1", 2, 1740), sold("R2", 2, 400), returned] {
    expect verdict(other, earlier) == "new"
  }
}

test "a restored one refuses its like on another day, under 24 hours away, unless both are pasted" {
  never_struck = from_till(sold("R1", 2, 2000))
  restored = Entry { ..never_struck, restorings: [Restoring { struck: by_sue, restored: by_sue }] }
  for near in [sold("r1", 2, 561), sold("R1", 2, 3439)] {
    expect verdict(near, restored) == "refused" and verdict(near, never_struck) == "new"
    expect verdict(near, Entry { ..restored, struck: by_sue }) == "new"

    var both = Tally()
    for movement in [near, sold("R1", 2, 2000)] { expect both.add(Pasted { line: 2, movement }) }
    expect new_movements(both, [restored], shop_clock.load("America/New_York")) == [near]
  }

  returned = Movement { ..sold("R1", 2, 561), kind: :refund }
  for other in [
    sold("R1", 2, 560),
    sold("R1", 2, 3440),
    sold("R1", 3, 561),
    sold("R2", 2, 561),
    returned,
  ] {
    expect verdict(other, restored) == "new"
  }
}

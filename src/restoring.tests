import calls { Edit, ExportCall }
import tasks
import server/scenarios { kill, start }
import ./main { play }
import ./shop {
  Shop, accept_milk, closing, counting, milk_history, milk_in, moving, plan_for, restore_at,
  shop_at_noon, shop_with_struck, strike_at, supervisor,
}
import ./stocktakes { Plan }
import ./pastes
import ./till_shop { paste, previewed, till_text }

with scenarios

test "restoring sends an accepted result back if it alters it, and a second strike leaves it so" {
  play(() => {
    shop = shop_with_struck(:sale, 2, "09:00")
    accept_milk(shop)
    restored = shop.sue.send(restore_at(shop, 1))
    expect restored.figure == 42 and restored.status is :sent_back
    struck = shop.ann.send(strike_at(shop, 1))
    expect struck.figure == 40 and struck.status is :sent_back
  })
}

test "restoring a sale from before the moment leaves the result accepted" {
  play(() => {
    shop = shop_with_struck(:sale, 2, "07:00")
    accept_milk(shop)
    restored = shop.sue.send(restore_at(shop, 1))
    expect restored.figure == 40 and restored.status is :accepted
  })
}

test "restored waste forces a recount in the count's minute, and is a close call near it" {
  play(() => {
    clock = each("11:00", "11:03")
    shop = shop_with_struck(:waste, 1, clock)
    restored = shop.sue.send(restore_at(shop, 1))
    if clock == "11:00" {
      expect restored.figure is none and restored.status is :clash
    } else {
      expect restored.figure == 40 and restored.status is :close_call
    }
  })
}

fn two_sales() -> Text { till_text(["R1,09:00,M1,2", "R2,10:00,M1,3"]) }

test "a restored till movement is struck out when its paste is undone" {
  play(() => {
    shop = shop_at_noon()
    _ = paste(shop, two_sales())
    expect shop.sue.send(strike_at(shop, 2)).figure == 42
    expect shop.sue.send(restore_at(shop, 2)).figure == 45
    shop.sue.send(Server.pastes.undo(1, 1))
    expect milk_in(shop).figure == 40 and paste(shop, two_sales()) == (2, 0)
  })
}

test "a paste stays undone when its movement is restored, and that one is then already there" {
  play(() => {
    shop = shop_at_noon()
    _ = paste(shop, two_sales())
    shop.sue.send(Server.pastes.undo(1, 1))
    expect shop.sue.send(restore_at(shop, 1)).figure == 42
    expect shop.sue.send(Server.pastes.list(1)) is [only] and only.undone_by == "sue"
    expect shop.sue.send(Server.pastes.undo(1, 1)) fails e
      and e.message.contains("already been undone")
    expect paste(shop, two_sales()) == (1, 1) and milk_in(shop).figure == 45

    // This time it's struck out singly, so pasting doesn't bring it back.
    _ = shop.sue.send(strike_at(shop, 1))
    expect paste(shop, two_sales()) == (0, 2) and milk_in(shop).figure == 43
  })
}

test "a typed sale that a paste struck out is restored once that's undone" {
  play(() => {
    shop = shop_at_noon()
    _ = shop.ann.send(moving(shop.milk, :sale, 2, "09:12"))
    _ = paste(shop, till_text(["R1,09:10,M1,2"]), for_all: :strike)
    shop.sue.send(Server.pastes.undo(1, 1))
    expect milk_in(shop).figure == 40
    expect shop.sue.send(restore_at(shop, 1)).figure == 42
  })
}

test "a till movement isn't restored while another paste's version of it stands" {
  play(() => {
    shop = shop_at_noon()
    _ = paste(shop, till_text(["R1,09:00,M1,2"]))
    shop.sue.send(Server.pastes.undo(1, 1))
    _ = paste(shop, till_text([each("R1,09:00,M1,2", "r1,09:00,M1,3", "R1,09:30,M1,2")]))
    before = milk_in(shop)
    for is_separate in [false, true] {
      expect shop.sue.send(Server.restoring.restore(1, shop.milk, 1, is_separate)) fails e
        and e.message.contains("applied twice, as another paste has a sale of")
    }

    expect milk_in(shop) == before

    _ = shop.sue.send(strike_at(shop, 2))
    expect shop.sue.send(restore_at(shop, 1)).figure == 42
    expect shop.sue.send(restore_at(shop, 2)) fails e
      and e.message.contains("a sale of 2 at 09:00 on 2027-03-01 (R1)")
  })
}

test "a receipt's other minutes, its returns and its number on another day are no obstacle" {
  play(() => {
    shop = shop_at_noon()
    receipt = till_text(["R1,09:00,M1,2", "R1,09:01,M1,4"])
    _ = paste(shop, receipt)
    _ = shop.sue.send(strike_at(shop, 1))
    if each(false, true) {
      shop.sue.send(Server.pastes.undo(1, 1))
      expect paste(shop, receipt) == (1, 1)
    }

    _ = paste(shop, till_text(["R1,09:00,M1,-1"]))
    _ = paste(shop, till_text(["R1,09:00,M1,2"], day: "2027-02-28"))
    expect shop.sue.send(restore_at(shop, 1)).figure == 45
  })
}

// Returns milk's figure once the supervisor has said that the movement is separate.
fn restored_as_separate(shop: Shop, position: Int, from: Str) -> Int? {
  before = milk_in(shop)
  expect shop.sue.send(restore_at(shop, position)) fails e
    and e.code == "looks_logged"
    and e.message.contains(from)
  expect milk_in(shop) == before
  shop.sue.send(Server.restoring.restore(1, shop.milk, position, is_separate: true)).figure
}

test "a delivery that has been typed again is only restored as a separate one" {
  play(() => {
    shop = shop_with_struck(:delivery, 6, "09:00")
    _ = shop.sue.send(moving(shop.milk, :delivery, 6, "09:30"))
    expect restored_as_separate(shop, 1, from: "a delivery of 6 at 09:30") == 28
  })
}

test "a typed sale and the till's only both stand if they're said to be separate" {
  play(() => {
    shop = shop_at_noon()
    _ = shop.ann.send(moving(shop.milk, :sale, 2, "09:12"))
    _ = paste(shop, till_text(["R1,09:10,M1,2"]), for_all: :strike)
    expect restored_as_separate(shop, 1, from: "a sale of 2 at 09:10 on 2027-03-01 (R1)") == 44
    _ = shop.sue.send(strike_at(shop, 2))
    expect restored_as_separate(shop, 2, from: "a sale of 2 at 09:12") == 44
  })
}

test "a row that was pasted again under a corrected zone is noticed, even across midnight" {
  play(() => {
    (shop, plan) = (shop_at_noon(), plan_for("08:00"))
    row = till_text(["R1,20:00,M1,2"], day: "2027-02-28")
    _ = paste(shop, row)
    shop.sue.send(Server.pastes.undo(1, 1))
    _ = shop.ann.send(strike_at(shop, 0))
    _ = shop.sue.send(Server.stocktakes.replan(1, Edit.of(plan, Plan {
      ..plan,
      zone: "Asia/Tokyo",
    })))

    _ = paste(shop, row)
    _ = restored_as_separate(shop, 1, from: "at 20:00 on 2027-02-28 (R1)")
  })
}

test "a movement keeps the time that the history shows, after a new zone or a distant moment" {
  play(() => {
    shop = shop_with_struck(:sale, 2, "07:00")
    _ = shop.ann.send(strike_at(shop, 0))
    moved =
      each(Plan { ..plan_for("08:00"), zone: "Europe/Berlin" }, plan_for("08:00", "2027-03-22"))
    _ = shop.sue.send(Server.stocktakes.replan(1, Edit.of(plan_for("08:00"), moved), :keep))
    shown = milk_history(shop).events[1].fact
    _ = shop.sue.send(restore_at(shop, 1))
    expect milk_history(shop).movements is [only] and shown == :moved(only)
  })
}

test "restoring is refused for staff, in a closed stock count, and for all but a struck movement" {
  play(() => {
    shop = shop_with_struck(:sale, 2, "09:00")
    _ = shop.ann.send(counting(shop.milk, 9, "11:30"))
    _ = shop.ann.send(strike_at(shop, 2))
    _ = shop.ann.send(moving(shop.milk, :waste, 1, "07:00"))
    before = milk_history(shop)

    expect shop.ann.send(restore_at(shop, 1)) fails e
      and e.kind is :forbidden
      and e.message.contains("don't have permission")
    expect shop.sue.send(restore_at(shop, 2)) fails e and e.message.contains("Only a movement")
    expect shop.sue.send(restore_at(shop, 3)) fails e and e.message.contains("isn't struck out")
    for position in [-1, 4] {
      expect shop.sue.send(restore_at(shop, position)) fails e and e.kind is :not_found
    }

    shop.sue.send(closing(unsettled: 2))
    expect shop.sue.send(restore_at(shop, 1)) fails e and e.message.contains("has been closed")
    shop.sue.send(Server.stocktakes.reopen(1))
    expect milk_history(shop) == before
  })
}

test "of two supervisors who restore a movement at once, one is refused, and it outlasts a crash" {
  play(() => {
    shop = shop_with_struck(:sale, 2, "09:00")
    both = [copy shop.sue, supervisor("sam")]
    replies = tasks.map_index(2, i => both[i].post_call(restore_at(shop, 1)))
    expect replies.count(reply => reply.status() == 200) == 1
    expect replies.count(reply => reply.contains("isn't struck out")) == 1
    kill()
    start([])
    expect milk_in(shop).figure == 42
  })
}

fn two_minutes() -> Text { till_text(["R1,09:00,M1,2", "R1,09:01,M1,4"]) }

fn is_refused(shop: Shop, rows: [Str]) -> Bool {
  _ = previewed(shop, till_text(rows)) catch refusal {
    return refusal.message.contains("but an earlier paste has")
  }

  false
}

test "a receipt that runs on in a longer export is pasted, and either part is restored" {
  play(() => {
    shop = shop_at_noon()
    _ = paste(shop, till_text(["R1,09:00,M1,2"]))
    expect milk_in(shop).figure == 42
    expect paste(shop, two_minutes()) == (1, 1) and milk_in(shop).figure == 46
    kill()
    start([])
    for (position, without) in [(1, 44), (2, 42)] {
      expect shop.sue.send(strike_at(shop, position)).figure == without
      expect shop.sue.send(restore_at(shop, position)).figure == 46
    }

    expect is_refused(shop, ["R1,09:02,M1,1"])
    expect is_refused(shop, ["R1,09:00,M1,2", "R1,09:02,M1,4"])
  })
}

test "part of an undone receipt is restored and the rest pasted, unless the till has changed it" {
  play(() => {
    shop = shop_at_noon()
    _ = paste(shop, two_minutes())
    shop.sue.send(Server.pastes.undo(1, 1))
    if each(true, false) {
      expect shop.sue.send(restore_at(shop, 1)).figure == 42
      expect paste(shop, two_minutes()) == (1, 1)
    } else {
      _ = paste(shop, till_text(["R1,09:01,M1,6"]))
      expect shop.sue.send(restore_at(shop, 1)) fails e and e.message.contains("applied twice")
    }

    expect milk_in(shop).figure == 46
  })
}

test "a receipt's number on the day before raises no question if one paste had both" {
  play(() => {
    shop = shop_at_noon()
    yesterday = till_text(["R1,15:00,M1,1"], day: "2027-02-28")
    _ = paste(shop, yesterday)
    expect paste(shop, "{yesterday}\n2027-03-01,R1,09:00,M1,1") == (1, 1)
    expect milk_in(shop).figure == 41
    expect shop.sue.send(strike_at(shop, 2)).figure == 40
    expect shop.sue.send(restore_at(shop, 2)).figure == 41
  })
}

test "a restored sale isn't applied again by its own row, under a corrected zone" {
  play(() => {
    (shop, plan) = (shop_at_noon(), plan_for("08:00", "2027-02-28"))
    _ = shop.ann.send(strike_at(shop, 0))
    _ = shop.sue.send(Server.stocktakes.replan(1, Edit.of(plan_for("08:00"), plan), :keep))
    row = till_text(["R1,23:30,M1,2"], day: "2027-02-28")
    _ = paste(shop, row)
    shop.sue.send(Server.pastes.undo(1, 1))
    in_berlin = Plan { ..plan, zone: "Europe/Berlin" }
    _ = shop.sue.send(Server.stocktakes.replan(1, Edit.of(plan, in_berlin)))
    _ = shop.ann.send(counting(shop.milk, 40, "11:00"))
    expect shop.sue.send(restore_at(shop, 1)).figure == 42
    expect paste(shop, row) fails e
      and e.message.contains("a sale of 2 at 23:30 on 2027-02-28")
      and e.message.contains("a sale of 2 at 00:30 on 2027-03-01")
    expect milk_in(shop).figure == 42

    _ = shop.sue.send(strike_at(shop, 1))
    expect paste(shop, row) == (1, 0) and milk_in(shop).figure == 42
    expect restored_as_separate(shop, 1, from: "at 23:30 on 2027-02-28") == 44
  })
}

test "a receipt's sale on the day before is asked about if it's equal, and under 24 hours away" {
  play(() => {
    (shop, yesterday) = (shop_at_noon(), each("R1,09:01,M1,2", "R1,09:00,M1,2", "R1,09:01,M1,3"))
    _ = paste(shop, till_text([yesterday], day: "2027-02-28"))
    _ = paste(shop, till_text(["R1,09:00,M1,2"]))
    expect milk_in(shop).figure == 42
    expect shop.sue.send(strike_at(shop, 2)).figure == 40
    if yesterday == "R1,09:01,M1,2" {
      expect restored_as_separate(shop, 2, from: "a sale of 2 at 09:01 on 2027-02-28 (R1)") == 42
    } else {
      expect shop.sue.send(restore_at(shop, 2)).figure == 42
    }
  })
}

test "a restoring shows a typed movement's equal, if one stands, and otherwise the till's near it" {
  play(() => {
    shop = shop_with_struck(:sale, 2, "09:12")
    _ = paste(shop, till_text(["R1,09:10,M1,2"]))
    again = Server.entries.log(1, shop.milk, :sale, 2, shop_clock.at("09:12"), is_separate: true)
    expect shop.ann.send(again).figure == 44
    expect shop.sue.send(restore_at(shop, 1)) fails e
      and e.code == "looks_logged"
      and e.message.ends_with(": a sale of 2 at 09:12 on 2027-03-01.")

    _ = shop.ann.send(strike_at(shop, 3))
    expect shop.sue.send(restore_at(shop, 1)) fails e
      and e.code == "looks_logged"
      and e.message.ends_with(": a sale of 2 at 09:10 on 2027-03-01 (R1).")
    expect milk_in(shop).figure == 42
  })
}

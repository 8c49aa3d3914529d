import tasks
import server/scenarios
import ../share/stock { Reference }
import ./entries
import ./main { play }
import ./shop { accepting, counting, line_of, moving, open_shop, shop_at_noon, strike_at }
import ./shop_clock { at }
import ./till { by_sue, from_till, sold, typed }
import ./till_shop { paste, previewed, till_text }

with scenarios

// ## Two typed movements

test "with no reference, only a sale of the same quantity and minute looks like a repeat" {
  play(() => {
    shop = open_shop()
    _ = shop.ann.send(Server.entries.log(1, shop.milk, :sale, 3, at("08:10"), "R-1"))
    again = moving(shop.milk, :sale, 3, "08:10")
    expect shop.ann.send(again) fails e and e.code == "looks_logged"
    _ = shop.ann.send(moving(shop.milk, :sale, 3, "08:11"))
    _ = shop.ann.send(moving(shop.milk, :sale, 4, "08:10"))

    // One that's struck out no longer stands in the way.
    _ = shop.ann.send(strike_at(shop, 0))
    _ = shop.ann.send(again)
  })
}

test "a delivery that two people log is caught by its reference" {
  play(() => {
    shop = open_shop()
    _ = shop.ann.send(Server.entries.log(1, shop.milk, :delivery, 12, at("08:10"), "DN-7"))
    again = Server.entries.log(1, shop.milk, :delivery, 12, at("08:14"), " dn-7")
    expect shop.sue.send(again) fails e and e.code == "looks_logged"
    _ = shop.sue.send(Server.entries.log(1, shop.milk, :delivery, 12, at("08:10"), "DN-8"))
    _ = shop.sue.send(Server.entries.log(1, shop.milk, :waste, 12, at("08:10"), "DN-7"))
    _ = shop.sue.send(Server.entries.log(1, shop.tea, :delivery, 12, at("08:10"), "DN-7"))
  })
}

test "a delivery that two people note a minute apart is applied once, unless it's separate" {
  play(() => {
    shop = open_shop()
    scenarios.wait(3h)
    _ = shop.ann.send(moving(shop.milk, :delivery, 24, "09:00"))
    _ = shop.ann.send(counting(shop.milk, 64, "11:00"))
    shop.sue.send(accepting(line_of(shop.sue, shop.milk)))
    expect shop.sue.send(moving(shop.milk, :delivery, 24, "09:01")) fails e
      and e.code == "looks_logged"
    once = line_of(shop.sue, shop.milk)
    expect once.status is :accepted and once.figure == 40

    separate = Server.entries.log(1, shop.milk, :delivery, 24, at("09:01"), is_separate: true)
    twice = shop.sue.send(separate)
    expect twice.status is :sent_back and twice.figure == 16
  })
}

test "a delivery is questioned within 60 minutes of an equal one that isn't struck out" {
  play(() => {
    shop = open_shop()
    scenarios.wait(3h)
    _ = shop.ann.send(moving(shop.milk, :delivery, 24, "09:00"))
    for clock in ["08:00", "10:00"] {
      expect shop.ann.send(moving(shop.milk, :delivery, 24, clock)) fails e
        and e.code == "looks_logged"
    }

    match each(0..3) {
      0 => _ = shop.ann.send(moving(shop.milk, :delivery, 24, each("07:59", "10:01")))
      1 => _ = shop.ann.send(moving(shop.milk, :delivery, 23, "09:01"))
      else => {
        _ = shop.ann.send(strike_at(shop, 0))
        _ = shop.ann.send(moving(shop.milk, :delivery, 24, "09:01"))
      }
    }
  })
}

test "it takes two references to tell deliveries apart, and only a minute for sales" {
  play(() => {
    shop = open_shop()
    scenarios.wait(3h)
    _ = shop.ann.send(Server.entries.log(1, shop.milk, :delivery, 24, at("09:00"), "DN1"))
    expect shop.ann.send(moving(shop.milk, :delivery, 24, "09:30")) fails e
      and e.code == "looks_logged"
    _ = shop.ann.send(Server.entries.log(1, shop.milk, :delivery, 24, at("09:30"), "DN2"))
    for clock in ["09:10", "09:11"] { _ = shop.ann.send(moving(shop.milk, :sale, 1, clock)) }
  })
}

test "of two people who log one delivery at once, one is questioned" {
  play(() => {
    shop = open_shop()
    both = [shop.ann, shop.sue]
    replies =
      tasks.map_index(2, i => both[i].post_call(moving(shop.milk, :delivery, 24, "08:1{i}")))
    expect replies.count(reply => reply.status() == 200) == 1
    expect replies.count(reply => reply.contains("looks_logged")) == 1
  })
}

// ## A typed movement and the till's

test "the same typed movements are asked about, whether they come before the paste or after it" {
  play(() => {
    shop = shop_at_noon()
    (kind, quantity, clock, reference, is_asked) = each(
      (Kind.sale, 1, "09:00", "", true),
      (Kind.sale, 1, "09:20", "", true),
      (Kind.sale, 1, "10:30", "r1", true),
      (Kind.sale, 2, "08:59", "", false),
      (Kind.sale, 2, "09:21", "", false),
      (Kind.sale, 2, "09:10", "R9", false),
      (Kind.waste, 2, "09:10", "", false),
    )
    typing = Server.entries.log(1, shop.milk, kind, quantity, at(clock), reference)
    text = till_text(["R1,09:10,M1,2"])
    _ = shop.ann.send(typing)
    expect previewed(shop, text).questions.size == if is_asked { 1 } else { 0 }

    // One that's struck out isn't asked about.
    _ = shop.ann.send(strike_at(shop, 1))
    _ = paste(shop, text)
    if is_asked {
      expect shop.ann.send(typing) fails e and e.code == "looks_logged"
    }

    _ = shop.ann.send(
      Server.entries.log(1, shop.milk, kind, quantity, at(clock), reference, is_separate: is_asked)
    )
  })
}

test "a till movement that's struck out doesn't hold up a typed one" {
  play(() => {
    shop = shop_at_noon()
    _ = paste(shop, till_text(["R1,09:10,M1,2"]))
    expect shop.ann.send(strike_at(shop, 1)) fails e and e.kind is :forbidden
    _ = shop.sue.send(strike_at(shop, 1))
    expect shop.ann.send(moving(shop.milk, :sale, 1, "09:11")).figure == 41
  })
}

test "a typed sale is asked about once, beside its own receipt, or else the nearest and earliest" {
  play(() => {
    shop = shop_at_noon()
    _ = shop.ann.send(moving(shop.milk, :sale, 1, "09:10"))
    two_rows = till_text(["R1,09:13,M1,1", "R2,09:07,M1,1"])
    three_rows = till_text(["R1,09:13,M1,1", "R2,09:07,M1,1", "R3,09:12,M1,1"])
    expect previewed(shop, two_rows).questions is [only] and only.till.reference == "R2"
    expect previewed(shop, three_rows).questions is [only] and only.till.reference == "R3"

    _ = shop.ann.send(strike_at(shop, 1))
    _ = shop.ann.send(Server.entries.log(1, shop.milk, :sale, 5, at("15:00", "2027-02-28"), "r1"))
    expect previewed(shop, two_rows).questions is [only] and only.till.reference == "R1"
  })
}

type Early = Int where 0 <= it <= 30
type Receipt = Int where 0 <= it <= 4
data Sample { kind: Kind, minute: Early, receipt: Receipt, is_struck: Bool, is_typed: Bool }

fn Sample.movement(self) -> Movement {
  receipts: List<Reference> = ["", " ", "R1", "r1 ", "R2"]
  Movement { ..sold(receipts[@receipt], 1, @minute), kind: @kind }
}

test "looking typed movements up finds what comparing every pair would" (
  logged: List<Sample>,
  pasted: List<Sample>,
) {
  fresh = pasted.map(sample => sample.movement())
  var saved = List<Entry>(), expected = List<Int>()
  for position, sample in logged {
    movement = sample.movement()
    entry = if sample.is_typed { typed(movement) } else { from_till(movement) }
    saved.push(if sample.is_struck { Entry { ..entry, struck: by_sue } } else { entry })
    if sample.is_typed and not sample.is_struck and fresh.any(it => resembles(movement, it)) {
      expected.push(position)
    }
  }

  found = of_paste(fresh, saved)
  expect found.map(it => it.position) == expected
  expect found.all(it => fresh.has(it.till) and resembles(it.typed, it.till))
}

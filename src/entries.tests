import test_tabs { wait }
import server/scenarios { kill, start }
import ./account { joined }
import ./main { play }
import ./shop { counting, line_of, moving, open_shop, strike_at }
import ./shop_clock { at }

with scenarios

test "each kind of movement is undone the right way, and only for its own item" {
  play(() => {
    shop = open_shop()
    _ = shop.ann.send(moving(shop.milk, :sale, 1, "08:01"))
    _ = shop.ann.send(counting(shop.milk, 40, "08:50"))
    _ = shop.ann.send(moving(shop.milk, :waste, 2, "08:02"))
    _ = shop.sue.send(moving(shop.milk, :refund, 4, "08:03"))
    _ = shop.ann.send(moving(shop.milk, :delivery, 8, "08:04"))
    _ = shop.ann.send(moving(shop.tea, :sale, 16, "08:05"))
    milk = line_of(shop.sue, shop.milk)
    expect milk.figure == 31 and milk.difference == -9 and milk.status is :ready
  })
}

test "just now is the server's minute" with test_tabs {
  play(() => {
    shop = open_shop()
    count_now = Server.entries.count(1, shop.milk, 40, none)
    _ = shop.ann.send(moving(shop.milk, :sale, 1, "09:00"))
    expect shop.ann.send(count_now).status is :clash
    wait(1m)
    expect shop.ann.send(count_now).status is :close_call
    wait(5m)
    expect shop.ann.send(count_now).status is :ready
  })
}

test "a time in the future or in the wrong year is refused" {
  play(() => {
    shop = open_shop()
    for early in [counting(shop.milk, 1, "09:01"), moving(shop.milk, :sale, 1, "09:01")] {
      expect shop.ann.send(early) fails e and e.message.contains("hasn't come yet")
    }

    last_year = Server.entries.count(1, shop.milk, 1, at("08:00", "2026-03-01"))
    expect shop.ann.send(last_year) fails e and e.message.contains("over 21 days")
    expect shop.ann.send(counting("nothing", 1, "08:00")) fails e and e.kind is :not_found
  })
}

test "a typed time may be 21 days from the official moment, and not a minute more" {
  play(() => {
    shop = open_shop()
    expect shop.ann.send(Server.entries.count(1, shop.milk, 1, at("07:59", "2027-02-08"))) fails e
      and e.message.contains("over 21 days")
    expect shop.ann.send(Server.entries.count(1, shop.milk, 1, at("08:00", "2027-02-08"))).figure
      == 1
  })
}

test "staff strike out their own entries, and a supervisor anyone's" {
  play(() => {
    shop = open_shop()
    _ = shop.ann.send(counting(shop.milk, 40, "08:50"))
    _ = shop.ann.send(moving(shop.milk, :sale, 3, "08:10"))
    strike_sale = strike_at(shop, 1)
    expect joined("bo").send(strike_sale) fails e and e.kind is :forbidden
    expect shop.ann.send(strike_sale).figure == 40
    expect shop.ann.send(strike_sale) fails e and e.message.contains("already been struck out")
    expect shop.sue.send(strike_at(shop, 0)).status is :uncounted
  })
}

test "a sale is applied once, even if the server crashes or its disk fails" {
  play(() => {
    shop = open_shop()
    _ = shop.ann.send(counting(shop.milk, 40, "08:50"))
    same_call = shop.ann.with_header("idempotency-key", "first-sale")
    sale = Server.entries.log(1, shop.milk, :sale, 3, at("08:10"), is_separate: true)
    _ = simulate(() => same_call.post_call(sale))
    _ = same_call.send(sale)
    kill()
    start([])
    expect line_of(shop.ann, shop.milk).figure == 43
  })
}

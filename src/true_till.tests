// Whatever is done with a truthful till's exports, the log can be made to agree with the till.
// These tests know what was really sold, and none of the rules for comparing pastes.
import calls { Edit }
import server/scenarios
import ./history { Event }
import ./main { play }
import ./pastes
import ./shop { Shop, milk_history, open_shop, restore_at, strike_at }
import ./stocktakes { Plan }
import ./till_shop { paste, previewed, saving }

with scenarios

// With so few values, a receipt often runs over several minutes, or has its number used again.
const times: [Str] = [
  "2027-02-28,22:30", "2027-02-28,23:30", "2027-02-28,23:31", "2027-03-01,00:30",
  "2027-03-01,07:00",
]

type OneOrTwo = Int where 1 <= it <= 2
type Slot = Int where 0 <= it <= 4
data Sale { receipt: OneOrTwo, quantity: OneOrTwo, slot: Slot }
type Sales = List<Sale> where 2 <= it.size <= 5

// Rows with one receipt and minute would be added up.
fn distinct(sales: [Sale]) -> List<Sale> {
  Map.of(sales, sale => ((sale.receipt, sale.slot), sale)).values()
}

fn export_of(sales: [Sale]) -> Text {
  rows = sales.map(sale => "{times[sale.slot]},R{sale.receipt},M1,{sale.quantity}")
  "Day,Time,Receipt,Code,Quantity\n{rows.join("\n")}"
}

// Only its own copy may keep a sale from being restored.
fn restore_if_missing(shop: Shop, event: Event) {
  if event.fact is :moved(sale) and not milk_history(shop).movements.has(sale) {
    _ = shop.sue.send(restore_at(shop, event.position))
  }
}

type Pick = Int where 0 <= it <= 5
type Step = paste_again | paste_longer | undo(OneOrTwo) | strike(Pick) | restore(Pick)
type Steps = List<Step> where it.size <= 10

test "exports that only grow are never refused, and every sale in them can be made to stand" (
  drawn: Sales,
  steps: Steps,
) {
  set_time_limit(2m)
  play(() => {
    (shop, sales) = (open_shop(), distinct(drawn))
    var exported = 1
    _ = paste(shop, export_of(sales[..exported]))
    for step in steps {
      events = milk_history(shop).events
      match step {
        :paste_again | :paste_longer => {
          if step is :paste_longer { exported = min(exported + 1, sales.size) }
          _ = paste(shop, export_of(sales[..exported]))
        }
        :undo(number) => _ = shop.sue.post_call(Server.pastes.undo(1, number))
        :strike(pick) => _ = shop.sue.post_call(strike_at(shop, pick % events.size))
        :restore(pick) => restore_if_missing(shop, events[pick % events.size])
      }
    }

    _ = paste(shop, export_of(sales))
    for event in milk_history(shop).events { restore_if_missing(shop, event) }
    expect milk_history(shop).movements.map(it => "{it.reference} {it.quantity}").sorted()
      == sales.map(it => "R{it.receipt} {it.quantity}").sorted()
  })
}

table Place | zone: Str {
  utc       | "UTC"
  berlin    | "Europe/Berlin"
  sydney    | "Australia/Sydney"
}

// `from` and `count` choose some of the sales.
type Muddle =
  | paste(from: Pick, count: Pick)
  | undo(OneOrTwo)
  | strike(Pick)
  | restore(Pick)
  | correct_zone(Place)

type Muddles = List<Muddle> where it.size <= 10

// Any of these may be refused.
fn attempt(shop: Shop, muddle: Muddle, sales: [Sale]) {
  entered = max(1, milk_history(shop).events.size)
  _ = match muddle {
    :paste(from, count) => {
      start = from % sales.size
      text = export_of(sales[start..min(start + count + 1, sales.size)])
      seen = previewed(shop, text) catch _refusal { return }
      shop.sue.post_call(saving(text, seen))
    }
    :undo(number) => shop.sue.post_call(Server.pastes.undo(1, number))
    :strike(pick) => shop.sue.post_call(strike_at(shop, pick % entered))
    :restore(pick) => shop.sue.post_call(restore_at(shop, pick % entered))
    :correct_zone(place) => {
      plan = shop.sue.send(Server.stocktakes.current_plan(1))
      shop.sue.post_call(Server.stocktakes.replan(1, Edit.of(plan, Plan {
        ..plan,
        zone: place.zone,
      })))
    }
  }
}

// Chance would seldom correct the zone, which takes an undo first.
test "no more sales stand than the till made, whatever is pasted or restored in whichever zone" (
  drawn: Sales,
  place: Place,
  muddles: Muddles,
) {
  set_time_limit(2m)
  play(() => {
    (shop, sales) = (open_shop(), distinct(drawn))
    corrected: List<Muddle> = [:paste(0, 5), :undo(1), :correct_zone(place)]
    for muddle in corrected + muddles {
      attempt(shop, muddle, sales)
      applied = milk_history(shop).movements.map(it => "{it.reference} {it.quantity}")
      sold = sales.map(it => "R{it.receipt} {it.quantity}")
      for sale in applied {
        expect applied.count(it => it == sale) <= sold.count(it => it == sale)
      }
    }
  })
}

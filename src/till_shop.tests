// What the scenes about the till share.
import calls { ExportCall, Seen }
import server/scenarios
import ./item_import
import ./paste_plan { Choice, Preview, Question }
import ./pastes
import ./results { Line }
import ./shop { Shop, accepting, counting, line_of, open_shop }

// It's 12:00. Milk is M1, and was counted as 40 at 11:00. Tea is T1.
pub fn shop_at_noon(moment: Str = "08:00") -> Shop {
  shop = open_shop(moment)
  _ = shop.sue.send(Server.item_import.paste(1, "Name,Code\nTea,T1"))
  scenarios.wait(3h)
  _ = shop.ann.send(counting(shop.milk, 40, "11:00"))
  shop
}

// Each row is a receipt, a time, a code and a quantity.
pub fn till_text(rows: [Str], day: Str = "2027-03-01") -> Text {
  "Day,Receipt,Time,Code,Quantity\n{rows.map(row => "{day},{row}").join("\n")}"
}

// Sue's preview, with this choice for every question.
pub fn previewed(shop: Shop, text: Str, for_all: Choice? = none) -> Preview {
  first = shop.sue.send(Server.pastes.preview(1, text))
  choice = for_all else return first
  answered = first.questions.map(question => Question { ..question, choice })
  shop.sue.send(Server.pastes.preview(1, text, answered))
}

pub fn saving(text: Str, seen: Preview) -> ExportCall<()> {
  Server.pastes.save(1, text, Seen.of(seen))
}

// Returns how many movements were new, and how many were already there.
pub fn paste(shop: Shop, text: Str, for_all: Choice? = none) -> (Int, Int) {
  seen = previewed(shop, text, for_all)
  shop.sue.send(saving(text, seen))
  (seen.new, seen.already_there)
}

pub fn milk_in(shop: Shop) -> Line { line_of(shop.sue, shop.milk) }
pub fn accept_milk(shop: Shop) { shop.sue.send(accepting(milk_in(shop))) }

// What the scenes share for pasting the till's sales.
import calls { ExportCall, Seen }
import ./paste_plan { Choice, Preview, Question }
import ./pastes
import ./shop { Shop }

// Each row is a receipt, a time, a code and a quantity.
pub fn till_text(rows: [Str], day: Str = "2027-03-01") -> Text {
  "Day,Receipt,Time,Code,Quantity\n{rows.map(row => "{day},{row}").join("\n")}"
}

// Sue's preview, with this choice for every question.
pub fn previewed(shop: Shop, text: Str, for_all: Choice? = none) -> Preview {
  first = shop.sue.send(Server.pastes.preview(1, text))
  choice = for_all else return first
  answered = first.questions.map(question => Question { ..question, choice })
  shop.sue.send(Server.pastes.preview(1, text, answered))
}

pub fn saving(text: Str, seen: Preview) -> ExportCall<()> {
  Server.pastes.save(1, text, Seen.of(seen))
}

// Returns how many movements were new, and how many were already there.
pub fn paste(shop: Shop, text: Str, for_all: Choice? = none) -> (Int, Int) {
  seen = previewed(shop, text, for_all)
  shop.sue.send(saving(text, seen))
  (seen.new, seen.already_there)
}

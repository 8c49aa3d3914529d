// Closing a stock count, and opening it again.
import calls
import router
import widgets/dialog
import ../../src/results { Sheet }
import ../../src/stocktakes { Progress }
import ./action_ids { afresh }

pub view CloseButton(sheet: Sheet) {
  live unsettled: Int = sheet.lines.count(line => line.status is not :accepted)

  fn close() {
    accepted = sheet.lines.filter(line => line.status is :accepted).map(line => line.id).sorted()

    // allow(unchecked-edit): The question below says where things stand as they decide.
    seen = calls.Seen.of(Progress { accepted, unsettled: @unsettled })
    state = if @unsettled == 0 {
      "Every result has been accepted."
    } else {
      "{@unsettled.with_noun("item", "items")} will be left with no accepted result."
    }

    detail = "{state} Nothing more can be entered unless you reopen it."
    if await dialog.confirm("Close this stock count?", detail, accept: "Close it") {
      await afresh(it => await Server.stocktakes.close(sheet.heading.id, seen, it))
      router.push("/counts/{sheet.heading.id}")
    }
  }

  <button class.primary={@unsettled == 0 and not sheet.lines.is_empty()} on.click={await close()}>
    "Close the count"
  </button>
}

pub view ReopenButton(id: Int) {
  <button on.click={await afresh(it => await Server.stocktakes.reopen(id, it))}>"Reopen"</button>
}

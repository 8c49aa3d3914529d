// The pastes that have added anything, with the newest first.
import extra/data_table
import extra/data_table { column }
import widgets/dialog
import widgets/toasts
import ../../src/pastes { ListedPaste }
import ../../src/stocktakes { Heading }
import ./parts { amount }
import ./times { in_count }

pub view TillPasteList(heading: Heading, listed: List<ListedPaste>) {
  live columns = [
    column("author", "Pasted by", sortable: false),
    column("entered", "When", sortable: false),
    column("added", "Movements", sortable: false, numeric: true),
    column("first", "First", sortable: false),
    column("last", "Last", sortable: false),
    data_table.actions_column("Undo", 180),
  ]
  live table = data_table.table(listed, paste => "{paste.number}", @columns)

  <data_table.Table table={@table} label="Pastes" empty="Nothing has been pasted.">
    view cell(paste, field) {
      match field {
        "author" => "{paste.author}"
        "entered" => "{in_count(paste.entered, heading)}"
        "added" => "{amount(paste.added)}"
        "first" => "{in_count(paste.first, heading)}"
        "last" => "{in_count(paste.last, heading)}"
        else => if paste.undone_by is some(name) {
          <span class="badge">"Undone by {name}"</span>
        } else if heading.is_open {
          <UndoButton heading={heading} paste={paste}/>
        }
      }
    }
  </data_table.Table>
  <data_table.Footer table={@table}/>
}

view UndoButton(heading: Heading, paste: ListedPaste) {
  live which = "{paste.author}'s paste of {paste.added.with_noun("movement", "movements")} at {in_count(paste.entered, heading)}"

  fn undo() {
    typed = paste.typed_struck.with_noun("typed movement", "typed movements")
    left = if paste.typed_struck == 0 {
      "It struck out no typed movements."
    } else {
      "It struck out {typed}, which will stay struck out unless restored."
    }

    detail = "What still stands of {@which} will be struck out, and stay in the history. {left}"
    if await dialog.confirm("Undo this paste?", detail, accept: "Undo it", is_destructive: true) {
      await Server.pastes.undo(heading.id, paste.number)
      toasts.show("The paste has been undone.", kind: :success)
    }
  }

  <button class="ghost small" aria-label="Undo {@which}" on.click={await undo()}>"Undo"</button>
}

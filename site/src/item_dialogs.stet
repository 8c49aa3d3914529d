// The dialogs that change the list of items.
import calls
import editing { Draft }
import widgets/dialog { Dialog }
import widgets/toasts
import ../../src/item_import
import ../../src/items { Details, ListedItem }
import ./action_ids { form_action }
import ./layout { Field }

// This stays open, since items are seldom added one at a time.
pub view NewItemDialog(id: Int, on.close) {
  var draft = Draft<Details>.blank()
  live this_form = form_action()

  <Dialog aria-label="New item" on.close={on.close()}>
    <form
      edits={edit @draft}
      key={id}
      on.submit={
        _ = await Server.items.add(id, form, _action_id: @this_form.id)
        toasts.show("Added {@draft.name.text()}", kind: :success)
        form.reset()
        Window.focus("item-name")
      }
    >
      <h2>"New item"</h2>
      <ItemFields details={edit @draft}/>
      <footer>
        <button type="button" on.click={on.close()}>"Done"</button>
        <button class="primary">"Add"</button>
      </footer>
    </form>
  </Dialog>
}

pub view EditItemDialog(id: Int, item: ListedItem, on.close) {
  var draft = Draft.of(item.details)
  live this_form = form_action()
  live decision = calls.deciding_on(item)

  <Dialog aria-label="Edit item" on.close={on.close()}>
    <form
      edits={edit @draft}
      key={item.id}
      on.submit={
        await Server.items.update(id, item.id, form, _action_id: @this_form.id)
        on.close()
      }
    >
      <h2>"Edit item"</h2>
      <ItemFields details={edit @draft}/>
      <footer>
        <button
          type="button"
          class="ghost danger aside"
          on.click={await Server.items.remove(id, @decision.seen)}
        >
          "Remove"
        </button>
        <button type="button" on.click={on.close()}>"Cancel"</button>
        <button class="primary">"Save"</button>
      </footer>
    </form>
  </Dialog>
}

view ItemFields(edit details: Draft<Details>) {
  <Field label="Item name" id="item-name" value={edit @details.name} required autofocus/>
  <div class="field-row">
    <Field label="Code or barcode" value={edit @details.code} placeholder="Optional"/>
    <Field label="Area of the shop" value={edit @details.area} placeholder="Optional"/>
  </div>
  <Field
    label="On the books at the official moment"
    value={edit @details.book}
    placeholder="Optional"
  />
}

pub view ItemImportDialog(id: Int, on.close) {
  live this_form = form_action()

  <Dialog aria-label="Paste items" on.close={on.close()}>
    <form
      on.submit={
        imported = await Server.item_import.paste(id, form, _action_id: @this_form.id)
        toasts.show("{imported.added} added, {imported.updated} updated", kind: :success)
        on.close()
      }
    >
      <hgroup>
        <h2>"Paste items"</h2>
        <p>"Begin with a row of headings: Name, and any of Code, Area and Books."</p>
      </hgroup>
      <textarea
        class="pasted"
        name="text"
        aria-label="Rows"
        placeholder="Name,Code,Area,Books\nWhole milk 2 L,5000101,Chiller,48"
        required
        autofocus
      ></textarea>
      <small class="muted">
        "An item that's already listed is updated, so you can paste the book figures later."
      </small>
      <footer>
        <button type="button" on.click={on.close()}>"Cancel"</button>
        <button class="primary">"Import"</button>
      </footer>
    </form>
  </Dialog>
}

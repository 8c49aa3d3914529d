// Where a supervisor lists the items to count.
import extra/data_table { DataTable, column }
import ../../src/item_import
import ../../src/items
import ../../src/stocktakes
import ./action_ids { afresh }
import ./item_dialogs { EditItemDialog, NewItemDialog, ItemImportDialog }
import ./layout { Shell }
import ./plan_form { ReplanDialog }
import ./times

view SetupScreen(id: Int) at "/counts/{id}/setup" in Shell {
  live heading = await Server.stocktakes.one(id)
  live plan = await Server.stocktakes.current_plan(id)
  live listed = await Server.items.list(id)
  live columns = [
    column("details.name", "Item"),
    column("details.code", "Code"),
    column("details.area", "Area", filter: true),
    column("details.book", "Books"),
    data_table.actions_column("Edit", 80),
  ]
  live table =
    data_table.table(@listed, item => item.id, @columns, default_sort: "details.area,details.name")
  var is_replanning = false
  var is_adding = false
  var is_importing = false
  var edited_id: Text? = none

  <title>"Set up {@heading.name}"</title>
  <header>
    <hgroup>
      <h1>"Set up {@heading.name}"</h1>
      <p>"Stock as at {times.official_moment(@heading)}"</p>
    </hgroup>
    if @heading.is_open {
      <button on.click={@is_replanning = true}>"Change the details"</button>
    }
  </header>
  <section>
    <header>
      <hgroup>
        <h2>"Items to count"</h2>
        <p>"Staff never see what the books say, so it can't sway their count."</p>
      </hgroup>
      if @heading.is_open {
        <div class="row">
          if id > 1 and @listed.is_empty() {
            <button on.click={await afresh(it => await Server.item_import.copy_previous(id, it))}>
              "Copy the last count's items"
            </button>
          }
          <button on.click={@is_importing = true}>"Paste from a spreadsheet"</button>
          <button class="primary" on.click={@is_adding = true}>"Add an item"</button>
        </div>
      }
    </header>
    <DataTable table={@table} label="Items" empty="There are no items yet.">
      view cell(item, field) {
        if field != "actions" {
          {@table.cell_text(item, field)}
        } else if @heading.is_open {
          <button
            class="ghost small"
            aria-label="Edit {item.details.name}"
            on.click={@edited_id = item.id}
          >
            "Edit"
          </button>
        }
      }
    </DataTable>
  </section>
  if @is_replanning {
    <ReplanDialog
      id={id}
      plan={@plan}
      has_books={@listed.any(item => item.details.book is not none)}
      on.close={@is_replanning = false}
    />
  }
  if @is_importing {
    <ItemImportDialog id={id} on.close={@is_importing = false}/>
  }
  if @is_adding { <NewItemDialog id={id} on.close={@is_adding = false}/> }
  if @listed.first_where(item => item.id == @edited_id) is some(item) {
    <EditItemDialog id={id} item={item} on.close={@edited_id = none}/>
  }
}

// “In and out”, where movements are typed and listed.
import extra/data_table { DataTable, FilterOption, Query, column }
import widgets/combobox
import ../../share/stock { Kind }
import ../../src/account
import ../../src/movement_log { Logged }
import ../../src/results { Line }
import ../../src/stocktakes { Heading }
import ./entry_forms { MovementForm }
import ./event_list { StrikeOrRestore }
import ./layout { Shell }
import ./parts { NothingOpen, found_by, signed }
import ./times { in_count }

view MovementsScreen(
  edit search: Text = "",
  edit filter: Text = "",
  edit page: Int = 1,
  edit page_size: Int = 10,
) at "/movements" in Shell {
  live sheet = await Server.results.open_sheet()
  live is_supervisor = await Server.account.is_supervisor()
  live found = await Server.movement_log.page(Query {
    search: @search,
    filter: @filter,
    page: @page,
    page_size: @page_size,
  })

  live query = Query { search: @search, filter: @filter, page: @page, page_size: @page_size }
  live kinds = Kind.all.map(kind => FilterOption { value: kind.name, label: kind.label })
  live columns = [
    column("item", "Item", sortable: false, cell_class: "wrap"),
    column("time", "Time", sortable: false),
    column("kind", "Kind", sortable: false, options: @kinds),
    column("change", "Change", sortable: false, numeric: true),
    data_table.actions_column("Strike out or restore", 104),
  ]
  live table = data_table.table(
    @found.rows,
    row => "{row.item_id} {row.event.position}",
    @columns,
    @query,
    server_total: @found.total,
    is_loading: @found.query != @query,
    on.query: (@search, @filter, _, @page, @page_size) = value.parts(),
  )

  <title>"Sales and deliveries"</title>
  if @sheet is some(sheet) {
    <header>
      <hgroup>
        <h1>"Sales and deliveries"</h1>
        <p>
          "Log all that comes or goes between an item's count and {times.official_moment(sheet.heading)}. If in doubt, log it."
        </p>
      </hgroup>
      if @is_supervisor {
        <a class="button" href="/counts/{sheet.heading.id}/till">"Paste the till's sales"</a>
      }
    </header>
    <div class="form-and-log">
      <div class="card">
        <MovementForm key={sheet.heading.id} heading={sheet.heading} on.save={Window.focus("item")}>
          view item() { <ItemPicker lines={sheet.lines}/> }
        </MovementForm>
      </div>
      <div>
        <DataTable table={@table} label="Movements" empty="Nothing has been logged yet.">
          view cell(row, field) {
            <Cell heading={sheet.heading} row={row} field={field}/>
          }
        </DataTable>
      </div>
    </div>
  } else {
    <NothingOpen/>
  }
}

view ItemPicker(lines: List<Line>) {
  var typed = ""
  live found = found_by(@typed, lines)
  live options =
    @found[..min(@found.size, 50)].map(line => combobox.Option { value: line.id, label: line.name })

  <div>
    <label for="item">"Which item?"</label>
    <combobox.SearchableSelect
      id="item"
      name="item_id"
      options={@options}
      mode={:auto_highlight}
      on.search={@typed = value}
      placeholder="Scan or type"
      required
    />
  </div>
}

view Cell(heading: Heading, row: Logged, field: Text) {
  live is_struck = row.event.struck_by is not none

  match field {
    "item" => <div class="two-lines">
      <a
        class="item-link"
        class.struck={@is_struck}
        href="/counts/{heading.id}/items/{row.item_id}"
      >
        {row.item}
      </a>
      <small>
        "{if row.event.is_from_till { "From the till, by" } else { "Logged by" }} {row.event.author}"
      </small>
    </div>
    "time" => "{in_count(row.movement.minute, heading)}"
    "kind" => <div class="two-lines">
      "{row.movement.kind.label} "<small>{row.movement.reference}</small>
    </div>
    "change" => <strong class.struck={@is_struck}>{signed(row.movement.change())}</strong>
    else => <div class="entry-actions">
      if @is_struck { <span class="badge">"Struck out"</span> }
      <StrikeOrRestore heading={heading} item_id={row.item_id} item={row.item} entry={row.event}/>
    </div>
  }
}

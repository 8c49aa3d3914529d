// The table of results, with a tab for each question that a supervisor asks of it.
import calls
import extra/data_table { Column, DataTable, column }
import widgets/dialog
import widgets/tabs
import ../../src/decisions
import ../../src/results { Line, Sheet }
import ../../src/stocktakes { Heading }
import ./action_ids { afresh }
import ./decision_buttons { DecisionButtons }
import ./parts { StatusBadge, amount, closeness, signed }
import ./steadiness
import ./times

table Group  | label: Str  | when_empty: Str {
  to_decide  | "To decide" | "Nothing is waiting for a supervisor."
  too_close  | "Too close" | "No count was made close to a movement."
  to_count   | "To count"  | "Nothing is waiting to be counted."
  accepted   | "Accepted"  | "No result has been accepted."
  everything | "All"       | "No items have been listed."
}

fn Group.has(self, line: Line) -> Bool {
  match self {
    :to_decide => line.status.waits_for_supervisor()
    :too_close => line.close_call is not none
    :to_count => line.status.waits_for_staff()
    :accepted => line.status is :accepted
    :everything => true
  }
}

pub view ResultsTable(sheet: Sheet, is_supervisor: Bool) {
  var group: Group = if is_supervisor and sheet.heading.is_open { :to_decide } else { :everything }
  live may_decide = is_supervisor and sheet.heading.is_open
  live lines = sheet.lines.filter(line => @group.has(line))
  live columns = columns_for(is_supervisor, @may_decide)
  live table = data_table.table(@lines, line => line.id, @columns, default_sort: "status")
  live shown = @table.page.map(row => row.record)

  if @may_decide {
    <steadiness.WatchForChanges lines={sheet.lines} shown={@shown}/>
  }
  <tabs.Tabs
    id="groups"
    aria-label="Results"
    items={Group.all}
    selected={@group}
    on.select={@group = value}
  >
    view label(choice) {
      "{choice.label} ({sheet.lines.count(line => choice.has(line))})"
    }
  </tabs.Tabs>
  <tabs.Panel id="groups">
    <DataTable table={@table} label="Results" empty={@group.when_empty}>
      view cell(line, field) {
        <Cell heading={sheet.heading} line={line} field={field}/>
      }
      view buttons() {
        if @may_decide {
          <AcceptReady
            key={(@group, @table.shown_query.parts())}
            id={sheet.heading.id}
            shown={@shown}
          />
        }
      }
    </DataTable>
  </tabs.Panel>
}

fn columns_for(is_supervisor: Bool, may_decide: Bool) -> List<Column> {
  var columns: List<Column> = [
    column("name", "Item", cell_class: "wrap", also_shows: ["code", "area"]),
    column("area", "Area", filter: true, hidden: true),
    column("counted", "Counted", numeric: true, cell_class: "wide-only", has_data: false),
    column("rolled", "Rolled", numeric: true, cell_class: "wide-only", has_data: false),
    column("figure", "Result"),
  ]

  if is_supervisor {
    columns.extend([
      column("book", "Books", cell_class: "wide-only"),
      column("difference", "Difference"),
    ])
  }

  columns.push(column("status", "Status", cell_class: "wrap"))
  if may_decide {
    columns.push(column("decision", "Decision", has_data: false))
  }

  columns
}

view Cell(heading: Heading, line: Line, field: Text) {
  match field {
    "name" => <div class="two-lines">
      <a class="item-link" href="/counts/{heading.id}/items/{line.id}">{line.name}</a>
      <small>{line.area}</small>
    </div>
    "area" => "{line.area}"
    "counted" => if line.count is some(count) {
      <div class="two-lines">
        "{amount(count.quantity)} "<small>{times.in_count(count.minute, heading)}</small>
      </div>
    }
    "rolled" => if line.count is some(count) and line.figure is some(figure) {
      <div class="two-lines">
        "{signed(figure - count.quantity)} "
        <small>
          if count.minute < heading.moment { "forward" } else { "back" }
        </small>
      </div>
    }
    "figure" => if line.figure is some(figure) { <strong>{amount(figure)}</strong> }
    "book" => if line.book is some(book) { {amount(book)} }
    "difference" => if line.difference is some(difference) {
      <span class={if difference == 0 { "muted" } else { "danger" }}>
        {signed(difference)}
      </span>
    }
    "status" => <div class="two-lines status-cell">
      <StatusBadge status={line.status}/>
      if line.was_accepted_as is some(was) { <small>"Was accepted as {amount(was)}"</small> }
      if closeness(line) is some(nearest) { <small>{nearest}</small> }
    </div>
    else => <div class="decision-cell">
      <DecisionButtons id={heading.id} line={line} is_small={true}/>
    </div>
  }
}

// Close calls and results that were sent back are left out, since each needs a look of its own.
view AcceptReady(id: Int, shown: List<Line>) {
  live ready = shown.filter(line => line.status is :ready)

  fn accept() {
    steadiness.check_are_unchanged(@ready)

    // allow(unchecked-edit): The list grows as they watch. A change after this still stops them.
    seen = calls.Seen.of(@ready)
    differing = @ready.count(line => line.difference is some(difference) and difference != 0)
    detail = "None is a close call or was sent back. Differences from the books: {differing}."
    if await dialog.confirm("Accept {@ready.size} results?", detail, accept: "Accept them") {
      await afresh(it => await Server.decisions.accept(id, seen, it))
    }
  }

  if @ready.size > 1 {
    <button class="primary" on.click={await accept()}>
      "Accept the {@ready.size} that are ready"
    </button>
  }
}

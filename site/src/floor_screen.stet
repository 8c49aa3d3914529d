// The screen that staff carry round the shop, which has what's left to count.
import icons { Icon }
import widgets/tabs
import ../../src/results { Line, Sheet }
import ../../src/stocktakes { Heading }
import ./entry_forms { CountDialog, MovementDialog }
import ./layout { Shell }
import ./parts { NothingOpen, StatusBadge, amount, found_by }
import ./times

view FloorScreen() at "/" in Shell {
  live sheet = await Server.results.open_sheet()

  <title>"Count"</title>
  if @sheet is some(sheet) { <Floor key={sheet.heading.id} sheet={sheet}/> } else { <NothingOpen/> }
}

type Pile = to_count | counted

view Floor(sheet: Sheet) {
  var search = ""
  var pile = Pile.to_count
  var counting_id: Text? = none
  var moving_id: Text? = none
  live waiting = sheet.lines
    .filter(line => line.status.waits_for_staff())
    .sorted_by(line => not line.status.needs_recount())
  live counted = sheet.lines.filter(line => not line.status.waits_for_staff())
  live found = found_by(@search, sheet.lines)

  // A barcode scanner types a code and presses Enter.
  fn count_what_was_found() {
    if @found is [only] { @counting_id = only.id }
  }

  <header>
    <hgroup>
      <h1>{sheet.heading.name}</h1>
      <p>"Stock as at {times.official_moment(sheet.heading)}"</p>
    </hgroup>
    <label class="progress">
      "{@counted.size} of {sheet.lines.size} counted"
      <progress value={@counted.size} max={max(1, sheet.lines.size)}></progress>
    </label>
  </header>
  <div class="input finder">
    <Icon name={icons.scan_barcode}/>
    <input
      autocomplete="off"
      enterkeyhint="search"
      aria-label="Find an item"
      placeholder="Scan a barcode, or type an item or area"
      value={edit @search}
      on.keydown.enter={count_what_was_found()}
    />
  </div>
  if @search.is_blank() {
    <tabs.Tabs
      id="piles"
      aria-label="Items"
      items={Pile.all}
      selected={@pile}
      on.select={@pile = value}
    >
      view label(choice) {
        if choice is :to_count { "To count ({@waiting.size})" } else { "Counted ({@counted.size})" }
      }
    </tabs.Tabs>
    <tabs.Panel id="piles">
      <Shelves
        heading={sheet.heading}
        lines={if @pile is :to_count { @waiting } else { @counted }}
        on.count={@counting_id = value}
        on.move={@moving_id = value}
      >
        if sheet.lines.is_empty() {
          "A supervisor has yet to list the items."
        } else if @pile is :to_count {
          "Everything has been counted. Keep logging sales and deliveries until the count is closed."
        } else {
          "Nothing has been counted yet."
        }
      </Shelves>
    </tabs.Panel>
  } else {
    <Shelves
      heading={sheet.heading}
      lines={@found}
      on.count={@counting_id = value}
      on.move={@moving_id = value}
    >
      "No item matches that."
    </Shelves>
  }
  if sheet.lines.first_where(it => it.id == @counting_id) is some(line) {
    <CountDialog
      heading={sheet.heading}
      line={line}
      on.save={(@counting_id, @search) = (none, "")}
      on.close={@counting_id = none}
    />
  }
  if sheet.lines.first_where(it => it.id == @moving_id) is some(line) {
    <MovementDialog heading={sheet.heading} line={line} on.close={@moving_id = none}/>
  }
}

// The children are what to say if there are no lines.
view Shelves(heading: Heading, lines: List<Line>, children: view(), on.count: Text, on.move: Text) {
  if lines.is_empty() { <p class="empty">children()</p> }
  <ul class="shelves">
    for i, line in lines row_height 72 {
      <li>
        if i == 0 or group_of(lines[i - 1]) != group_of(line) { <h2>{group_of(line)}</h2> }
        <div class="shelf-item" class.urgent={line.status.needs_recount()}>
          <div>
            <a class="item-link" href="/counts/{heading.id}/items/{line.id}">
              <strong>{line.name}</strong>
            </a>
            <small>{note_on(line, heading)}</small>
          </div>
          if not line.status.waits_for_staff() {
            <span class="wide-only"><StatusBadge status={line.status}/></span>
          }
          <button
            class="ghost"
            aria-label="Log a movement of {line.name}"
            on.click={on.move(line.id)}
          >
            <Icon name={icons.arrow_left_right}/><span class="wide-only">"Sale or delivery"</span>
          </button>
          <button aria-label="Count {line.name}" on.click={on.count(line.id)}>
            if line.status is :uncounted { "Count" } else { "Recount" }
          </button>
        </div>
      </li>
    }
  </ul>
}

fn group_of(line: Line) -> Text {
  if line.status.needs_recount() { return "Count these again" }
  if line.area.is_blank() { "No area" } else { line.area }
}

// This leaves out the earlier quantity of an item that's to be counted again, so that it isn't
// copied.
fn note_on(line: Line, heading: Heading) -> Text {
  match (line.status, line.count) {
    (:recount_asked, _) if line.recount_reason.is_blank() =>
      "The supervisor has asked for a recount."
    (:recount_asked, _) => "The supervisor says: {line.recount_reason}"
    (:clash, some(count)) =>
      "It moved at {times.in_count(count.minute, heading)}, the minute it was counted."
    (_, some(count)) =>
      "{line.counter} counted {amount(count.quantity)} at {times.in_count(count.minute, heading)}"
    else => line.code
  }
}

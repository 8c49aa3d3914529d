// One item's result, how it was reached, and all that has been entered for it.
import ../../src/account
import ../../src/history
import ../../src/results { Line }
import ../../src/stocktakes { Heading }
import ./arithmetic { Arithmetic }
import ./decision_buttons { DecisionButtons }
import ./entry_forms { CountDialog, MovementDialog }
import ./event_list { EventList }
import ./layout { Shell }
import ./parts { StatusBadge, amount, closeness, signed }
import ./steadiness { WatchForChanges }
import ./timeline { Timeline }
import ./times

view ItemScreen(id: Int, item_id: Text) at "/counts/{id}/items/{item_id}" in Shell {
  live working = await Server.history.of_item(id, item_id)
  live is_supervisor = await Server.account.is_supervisor()
  live heading = @working.heading
  live line = @working.line

  <title>{@line.name}</title>
  <header>
    <hgroup>
      <h1 class="row">{@line.name}<StatusBadge status={@line.status}/></h1>
      <p>
        <a href="/counts/{id}">{@heading.name}</a>
        if not @line.area.is_blank() { " · {@line.area}" }
        if not @line.code.is_blank() { " · {@line.code}" }
      </p>
    </hgroup>
    if @heading.is_open {
      <div class="row">
        <EntryButtons heading={@heading} line={@line}/>
        if @is_supervisor {
          <DecisionButtons id={id} line={@line}/>
          <WatchForChanges lines={[@line]} shown={[@line]}/>
        }
      </div>
    }
  </header>
  <Warnings line={@line}/>
  <Figures heading={@heading} line={@line}/>
  if @line.count is some(count) { <Timeline working={@working} count={count}/> }
  <div class="columns">
    if @line.count is some(count) and @line.figure is some(figure) {
      <div class="wide"><Arithmetic working={@working} count={count} figure={figure}/></div>
    }
    <div class="card stack">
      <h2>"History"</h2>
      <EventList heading={@heading} item_id={item_id} item={@line.name} events={@working.events}/>
    </div>
  </div>
}

view EntryButtons(heading: Heading, line: Line) {
  var is_counting = false
  var is_moving = false

  <button on.click={@is_moving = true}>"Sale or delivery"</button>
  <button on.click={@is_counting = true}>"Enter a count"</button>
  if @is_counting {
    <CountDialog
      heading={heading}
      line={line}
      on.save={@is_counting = false}
      on.close={@is_counting = false}
    />
  }
  if @is_moving {
    <MovementDialog heading={heading} line={line} on.close={@is_moving = false}/>
  }
}

view Warnings(line: Line) {
  if line.was_accepted_as is some(was) {
    <p class="alert danger">
      "This was accepted as {amount(was)}, but a later change altered it. A supervisor has to decide again."
    </p>
  }
  if line.status is :below_zero {
    <p class="alert danger">
      "Stock can't be below zero. Either the count is wrong, or a movement is wrong or missing."
    </p>
  }
  if line.status is :recount_asked {
    <p class="alert warning">"A supervisor has asked for a recount. {line.recount_reason}"</p>
  } else if closeness(line) is some(nearest) {
    <p class="alert warning">
      if line.status is :clash {
        "{nearest}. Nobody can tell which came first, so it has to be counted again."
      } else {
        "{nearest}. If either time is a little out, so is the result."
      }
    </p>
  }
}

view Figures(heading: Heading, line: Line) {
  count = line.count else return
  figure = line.figure else return

  <dl class="stats">
    <div>
      <dt>"Counted at {times.in_count(count.minute, heading)}"</dt><dd>{amount(count.quantity)}</dd>
    </div>
    <div>
      <dt>"Stock at {times.in_count(heading.moment, heading)}"</dt>
      <dd class="primary">{amount(figure)}</dd>
    </div>
    if line.book is some(book) and line.difference is some(difference) {
      <div><dt>"On the books"</dt><dd>{amount(book)}</dd></div>
      <div><dt>"Difference"</dt><dd class.danger={difference != 0}>{signed(difference)}</dd></div>
    }
  </dl>
}

// Every item's result in one stock count. This is where a supervisor works.
import browser
import ../../src/account
import ../../src/report
import ../../src/results { Line, Sheet }
import ./closing_buttons { CloseButton, ReopenButton }
import ./layout { Shell }
import ./parts { NothingOpen, amount }
import ./results_table { ResultsTable }
import ./times

view OpenResultsScreen() at "/results" in Shell {
  live sheet = await Server.results.open_sheet()
  live is_supervisor = await Server.account.is_supervisor()

  <title>"Results"</title>
  if @sheet is some(sheet) {
    <Results key={sheet.heading.id} sheet={sheet} is_supervisor={@is_supervisor}/>
  } else {
    <NothingOpen/>
  }
}

view ResultsScreen(id: Int) at "/counts/{id}" in Shell {
  live sheet = await Server.results.sheet(id)
  live is_supervisor = await Server.account.is_supervisor()

  <title>{@sheet.heading.name}</title>
  <Results sheet={@sheet} is_supervisor={@is_supervisor}/>
}

view Results(sheet: Sheet, is_supervisor: Bool) {
  live heading = sheet.heading

  fn download() {
    text = await Server.report.as_csv(@heading.id)
    Files.download(File([text], "stock-count-{@heading.id}.csv"))
  }

  <header>
    <hgroup>
      <h1 class="row">
        {@heading.name}
        if not @heading.is_open { <span class="badge">"Closed"</span> }
      </h1>
      <p>"Stock as at {times.official_moment(@heading)}"</p>
    </hgroup>
    if is_supervisor {
      <div class="row">
        <button on.click={await download()}>"Download"</button>
        if @heading.is_open {
          <a class="button" href="/counts/{@heading.id}/setup">"Set up"</a>
          <CloseButton sheet={sheet}/>
        } else {
          <a class="button" href="/counts/{@heading.id}/till">"Till pastes"</a>
          <ReopenButton id={@heading.id}/>
        }
      </div>
    }
  </header>
  <Totals lines={sheet.lines}/>
  <ResultsTable sheet={sheet} is_supervisor={is_supervisor}/>
}

view Totals(lines: List<Line>) {
  live accepted = lines.filter(line => line.status is :accepted)
  live differences = @accepted.filter_map(line => line.difference)
  live sent_back = lines.filter(line => line.was_accepted_as is not none)
  live back_to_decide = @sent_back.count(line => line.status.waits_for_supervisor())
  live back_to_count = @sent_back.size - @back_to_decide

  <dl class="stats">
    <div>
      <dt>"Accepted"</dt>
      <dd>{amount(@accepted.size)}</dd>
      <dd>"of {lines.size.with_noun("item", "items")}"</dd>
    </div>
    <div>
      <dt>"To decide"</dt>
      <dd>{amount(lines.count(line => line.status.waits_for_supervisor()))}</dd>
      <dd class.danger={@back_to_decide > 0}>"{@back_to_decide} sent back"</dd>
    </div>
    <div>
      <dt>"To count"</dt>
      <dd>{amount(lines.count(line => line.status.waits_for_staff()))}</dd>
      <dd>{lines.count(line => line.status.needs_recount()).with_noun("recount", "recounts")}</dd>
      if @back_to_count > 0 { <dd class="danger">"{@back_to_count} sent back"</dd> }
    </div>
    if not @differences.is_empty() {
      <div>
        <dt>"Accepted with a difference"</dt>
        <dd>{amount(@differences.count(it => it != 0))}</dd>
        <dd>
          "{amount(@differences.sum(it => max(0, -it)))} short, {amount(@differences.sum(it => max(0, it)))} over"
        </dd>
      </div>
    }
  </dl>
}

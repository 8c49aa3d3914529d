// Every stock count that the shop has made, and the form that opens the next.
import router
import ../../src/account
import ../../src/stocktakes
import ./layout { Shell }
import ./plan_form { OpeningForm }
import ./times

view StocktakesScreen() at "/counts" in Shell {
  live headings = await Server.stocktakes.list()
  live is_supervisor = await Server.account.is_supervisor()

  <title>"Stock counts"</title>
  <h1>"Stock counts"</h1>
  if @is_supervisor and not @headings.any(heading => heading.is_open) {
    <OpeningForm on.open={router.push("/counts/{value}/setup")}/>
  } else if @headings.is_empty() {
    <p class="empty">"There hasn't been a stock count yet."</p>
  }
  <ul class="list">
    for heading in @headings {
      <li>
        <div>
          <a class="item-link" href="/counts/{heading.id}">{heading.name}</a>
          <small>"Stock as at {times.official_moment(heading)}"</small>
        </div>
        if heading.is_open {
          <span class="badge success">"Open"</span>
        } else {
          <span class="badge">"Closed"</span>
        }
      </li>
    }
  </ul>
}

// Where a supervisor pastes the till's sales.
import ../../src/pastes
import ../../src/stocktakes
import ./layout { Shell }
import ./paste_form { PasteForm }
import ./times

view TillScreen(id: Int) at "/counts/{id}/till" in Shell {
  live heading = await Server.stocktakes.one(id)

  <title>"The till's sales"</title>
  <header>
    <hgroup>
      <h1>"The till's sales"</h1>
      <p>"{@heading.name}, as at {times.official_moment(@heading)}"</p>
    </hgroup>
  </header>
  if @heading.is_open { <PasteForm heading={@heading}/> }
}

// Where a supervisor pastes the till's sales, and undoes a paste.
import ../../src/pastes
import ../../src/stocktakes
import ./layout { Shell }
import ./till_paste_form { TillPasteForm }
import ./till_paste_list { TillPasteList }
import ./times

view TillScreen(id: Int) at "/counts/{id}/till" in Shell {
  live heading = await Server.stocktakes.one(id)
  live listed = await Server.pastes.list(id)

  <title>"The till's sales"</title>
  <header>
    <hgroup>
      <h1>"The till's sales"</h1>
      <p>"{@heading.name}, as at {times.official_moment(@heading)}"</p>
    </hgroup>
  </header>
  if @heading.is_open { <TillPasteForm heading={@heading}/> }
  <section>
    <h2>"Pastes"</h2>
    <TillPasteList heading={@heading} listed={@listed}/>
  </section>
}
